// What comparing flows knows about the classes of alike steps. None of this is compiled.

part of steps

// If two of our steps are like one of theirs, they're alike, and the other way round.
spec fn Steps.form_classes(self, theirs: Steps<Label, Type>) -> Bool {
  every a in 0..@count() {
    every b in 0..@count() {
      every c in 0..theirs.count() {
        if @is_like(a, theirs, c) { @is_like(a, self, b) == @is_like(b, theirs, c) }
          and if @is_like(b, theirs, c) { @is_like(a, self, b) == @is_like(a, theirs, c) }
      }
    }
  }
}

// This holds if the `==` of labels and types is symmetric and transitive.
proof fn Steps.always_form_classes(self, theirs: Steps<Label, Type>) { claim @form_classes(theirs) }

// Each answer says whether a step is like the one in its place.
spec fn Steps.gives_answers(self, theirs: Steps<Label, Type>, answers: [Bool]) -> Bool {
  answers.size <= @count()
    and every step, answer in answers { answer == @is_like(step, theirs, step) }
}

// Each step is like the first of ours in its class, and only the borders are in the last.
spec fn Steps.has_classes(self, theirs: Steps<Label, Type>, classes: Both<Size>) -> Bool {
  classes.ours.size == @count() + 1
    and classes.theirs.size == theirs.count() + 1
    and classes.ours[@count()] == @count()
    and classes.theirs[theirs.count()] == @count()
    and (every step in 0..@count() {
      classes.ours[step] == step or @is_like(classes.ours[step], self, step)
    })
    and every step in 0..theirs.count() { @is_like(classes.theirs[step], theirs, step) }
}

// Each step so far has the shape of its class's first, and starts a class only if none fits it.
spec fn Steps.is_sorted_into(self, classes: [Size], shapes: [u64]) -> Bool {
  classes.size <= @count() and classes.size <= shapes.size and every step, class in classes {
    class <= step
      and classes[class] == class
      and shapes[class] == shapes[step]
      and if class == step {
        every first in 0..step {
          if classes[first] == first and shapes[first] == shapes[step] {
            not @is_like(first, self, step)
          }
        }
      } else {
        @is_like(class, self, step)
      }
  }
}

// The first step of each class is listed under its shape, and no other is.
spec fn lists_firsts(firsts: Map<u64, List<Size>>, classes: [Size], shapes: [u64]) -> Bool {
  classes.size <= shapes.size
    and (every shape, listed in firsts {
      every first in listed {
        first < classes.size and classes[first] == first and shapes[first] == shape
      }
    })
    and every step, class in classes {
      class != step or (firsts.get(shapes[step]) is some(listed) and listed.has(step))
    }
}
