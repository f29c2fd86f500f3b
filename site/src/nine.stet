// Keeps the player's work on the nine in the browser, as shelf.stet keeps their own lizards.
import storage
import ./navigation
import ./rules/progress { Progress }

live saved = storage.slot("progress", Progress(), on.outside_change: navigation.follow_other_tab())

pub live progress = @saved.value

pub fn change(make_change: pure fn(edit Progress)) { @saved.change(make_change) }
