// What comparing flows knows about the classes of alike steps. None of this is compiled.

part of classes

// If two of our steps are like one of theirs, they're alike, and the other way round.
pub spec fn form_classes<Label: Equal + Copy + Owned, Type: Equal + Copy + Owned>(
  ours: Steps<Label, Type>,
  theirs: Steps<Label, Type>,
) -> Bool {
  every a in 0..ours.count() {
    every b in 0..ours.count() {
      every c in 0..theirs.count() {
        if ours.is_like(a, theirs, c) { ours.is_like(a, ours, b) == ours.is_like(b, theirs, c) }
          and if ours.is_like(b, theirs, c) {
            ours.is_like(a, ours, b) == ours.is_like(a, theirs, c)
          }
      }
    }
  }
}

// This holds if the `==` of labels and types is symmetric and transitive.
pub proof fn always_form_classes<Label: Equal + Copy + Owned, Type: Equal + Copy + Owned>(
  ours: Steps<Label, Type>,
  theirs: Steps<Label, Type>,
) {
  claim form_classes(ours, theirs)
}

// Each step is like the first of ours in its class, and only the borders are in the last.
pub spec fn are_classes_of<Label: Equal + Copy + Owned, Type: Equal + Copy + Owned>(
  ours: Steps<Label, Type>,
  theirs: Steps<Label, Type>,
  classes: Both<Size>,
) -> Bool {
  classes.ours.size == ours.count() + 1
    and classes.theirs.size == theirs.count() + 1
    and classes.ours[ours.count()] == ours.count()
    and classes.theirs[theirs.count()] == ours.count()
    and (every step in 0..ours.count() {
      classes.ours[step] == step or ours.is_like(classes.ours[step], ours, step)
    })
    and every step in 0..theirs.count() { ours.is_like(classes.theirs[step], theirs, step) }
}

// Each step so far has the shape of its class's first, and starts a class only if none fits it.
spec fn is_sorted_into<Label: Equal + Copy + Owned, Type: Equal + Copy + Owned>(
  ours: Steps<Label, Type>,
  classes: [Size],
  shapes: [u64],
) -> Bool {
  classes.size <= ours.count() and classes.size <= shapes.size and every step, class in classes {
    class <= step
      and classes[class] == class
      and shapes[class] == shapes[step]
      and if class == step {
        every first in 0..step {
          if classes[first] == first and shapes[first] == shapes[step] {
            not ours.is_like(first, ours, step)
          }
        }
      } else {
        ours.is_like(class, ours, step)
      }
  }
}

// The first step of each class is listed under its shape, and no other is.
spec fn lists_firsts(firsts: Map<u64, List<Size>>, classes: [Size], shapes: [u64]) -> Bool {
  classes.size <= shapes.size
    and (every shape, listed in firsts {
      every first in listed {
        first < classes.size and classes[first] == first and shapes[first] == shape
      }
    })
    and every step, class in classes {
      class != step or (firsts.get(shapes[step]) is some(listed) and listed.has(step))
    }
}
