// The best score on each buffalo, which the browser keeps.
import json { Json }
import storage
import ./rules/herd { Buffalo }

data Records { best: Map<Text, Int> = Map() }
Records is Json

live saved = storage.slot("records", Records {})

// Whether the latest day beat every one before it on that buffalo.
pub var is_new_best = false

pub fn best_on(buffalo: Buffalo) -> Int { @saved.value.best.get(buffalo.name) else 0 }

pub fn record(buffalo: Buffalo, score: Int) {
  @is_new_best = @saved.change(records => {
    is_better = score > (records.best.get(buffalo.name) else 0)
    if is_better { records.best[buffalo.name] = score }
    is_better
  })
}
