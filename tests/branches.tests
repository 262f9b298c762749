// Grows families of maps, and offers every placeholder to every map. The model records who made
// each one and who inherited it, so it never relies on comparing them.

import sim
import uncertain { UncertainMap }

import ./helpers { Arguments, Call, panics }

type Numbers = UncertainMap<Int, Int>

// Which of three variables holds the map. Going back is copying one of them over another.
type Pick = Int where 0 <= it < 3

type Move =
  | start_again(Pick)
  | copy_over(Pick, Pick)
  | make(Pick)
  | make_under(Pick, Pick)
  | set_label(Pick, Int)
  | use(Pick, Call, u8)

data Made { arguments: Arguments<Int>, number: Int, label: Int }

type Branch {
  // No two maps have the same id, not even a map and its copy.
  id: Int,
  map: Numbers = Numbers.new(),
  label: Int = 0,

  // What it made or inherited, as positions in the family's `made`.
  lineage: List<Int> = [],
}

type Family {
  branches: List<Branch> = List.filled_by(3, id => Branch { id }),
  next_id: Int = 3,
  made: List<Made> = [],
}

fn Family.apply(edit self, move: Move, label_for: fn(Branch, Pick) -> Int) {
  match move {
    :start_again(at) => @install(at, Branch { id: @next_id })
    :copy_over(from, to) => @install(to, Branch { ..@branches[from], id: @next_id })
    :make(at) => @make(at)
    :make_under(at, pick) => {
      @branches[at].set_label(label_for(@branches[at], pick))
      @make(at)
    }
    :set_label(at, label) => @branches[at].set_label(label)
    :use(at, call, pick) => {
      edit branch = @branches[at]
      if branch.lineage.is_empty() { return }
      own = @made[branch.lineage[Int(pick) % branch.lineage.size]]

      // A refusal for leaving no key still means that the map accepted the placeholder.
      call.run(edit branch.map, own.arguments) catch _ {}
    }
  }
}

fn Family.install(edit self, at: Pick, take branch: Branch) {
  @branches[at] = branch
  @next_id += 1
}

fn Family.make(edit self, at: Pick) {
  edit branch = @branches[at]
  placeholder = branch.map.placeholder([0, 1, 2])
  number = branch.lineage.size
  expect placeholder.number == number and "{placeholder}" == "#{number}"
  branch.lineage.push(@made.size)
  arguments = Arguments.new(branch.map, placeholder, [1, 0])
  @made.push(Made { arguments, number, label: branch.label })
}

fn Branch.set_label(edit self, label: Int) {
  @map.set_label(label)
  @label = label
}

// A test may allow 1,000 panics, and each placeholder can cause three.
type Moves = List<Move> where it.size <= 300

test "with labels of its own, a map accepts just what it made or inherited" (
  moves: Moves,
  call: Call,
) {
  var family = Family {}
  for move in moves {
    // A map may have any label in between, but makes placeholders under three that no other uses.
    safe: Move = if move is :make(at) { :make_under(at, 0) } else { move }
    family.apply(safe, (branch, pick) => 3 * branch.id + pick)
    for branch in family.branches {
      for at, made in family.made {
        expect branch.map.owns(made.arguments.placeholder) == branch.lineage.has(at)
      }
    }
  }

  sim.allow_panics(3 * family.made.size)
  for branch in family.branches {
    for at, made in family.made {
      expect panics(branch.map, (edit mine) => call.run(edit mine, made.arguments))
        == not branch.lineage.has(at)
    }
  }
}

fn Made.is_like(self, other: Made) -> Bool { @number == other.number and @label == other.label }

// These would be alike if a label lost its sign or its high bits.
const shared_labels: List<Int> = [0, 1 << 32, Int.min_value()]

test "whatever the labels, a placeholder is known by its number and its label" (moves: Moves) {
  var family = Family {}
  for move in moves {
    family.apply(move, (_, pick) => shared_labels[pick])
    for branch in family.branches {
      expect branch.map.label == branch.label
      for made in family.made {
        expect branch.map.owns(made.arguments.placeholder)
          == branch.lineage.any(at => family.made[at].is_like(made))
      }
    }
  }

  for one in family.made {
    for other in family.made {
      expect (one.arguments.placeholder == other.arguments.placeholder) == one.is_like(other)
    }
  }
}
