figure { display: block; flex: none; width: 18rem; max-width: 100%; margin: 0 }
canvas { display: block; width: 100%; height: 8.5rem }
figcaption { margin: 0; font-size: 0.85rem; text-align: center }
