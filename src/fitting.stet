// Finds the nearest representation of one detail, in the field that it has been given.

import ./contact { Detail }
import ./labels { Glossary }
import ./losses { Lost }
import ./profile { Field }
import ./syntax { Property }

// A property, with whatever it leaves out of its detail.
pub data Fitted { property: Property, lost: List<Lost> = [] }

pub fn fit(detail: Detail, field: Field, glossary: Glossary) -> Fitted {
  var fitted = Fitted { property: Property { value: detail.value } }
  if detail.has_label() { fitted.add_label(detail.label, field, glossary) }
  fitted
}

fn Fitted.add_label(edit self, label: Str, field: Field, glossary: Glossary) {
  nearest = glossary.nearest(label, field.labels)
  @property.labels = nearest.labels
  if nearest.is_exact { return }
  if field.takes_custom_labels {
    @property.custom_label = label
  } else {
    @lost.push(:label(nearest.labels))
  }
}
