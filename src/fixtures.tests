// Helpers for building outlines in tests.
import ./outline { Branch, Step }

pub fn step(name: Str) -> Step { :screen(name) }

pub fn pinned(name: Str) -> Step { :pinned(name) }

pub fn if_has(name: Str, take steps: List<Step>) -> Step {
  :branch(Branch { when: :has(name), steps })
}

pub fn if_lacks(name: Str, take steps: List<Step>) -> Step {
  :branch(Branch { when: :lacks(name), steps })
}
