// The plans that she had before she opened others. Unlike Undo, these outlast the tab.
import json { Json }
import storage
import ../rules/examples { Example }
import ../rules/rig { Rig }

const max_plans = 10

pub data Shelved { rig: Rig, replaced_by: Text }

// The newest comes first.
data Shelf { plans: List<Shelved> = [] }
Shelf is Json { is_saved = true }

live saved = storage.slot("shelf", Shelf {})

pub live plans = @saved.value.plans

pub fn keep(rig: Rig, replaced_by: Str) {
  // Browsing the examples mustn't push her own plans off the end.
  if Example.all.any(example => example.rig() == rig) { return }

  @saved.change(shelf => {
    shelf.plans.retain(it => it.rig != rig)
    shelf.plans.insert(0, Shelved { rig, replaced_by })
    shelf.plans.truncate(max_plans)
  })
}
