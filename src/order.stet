// Puts lines in an order where each follows its causes, or finds a loop that makes that impossible.
//
// A line is just an index here, and `causes[line]` lists its direct causes.

// Every line once, and the place of each line in that list.
pub data Order { lines: List<Size>, places: List<Size> }

// Each of these lines has to come before the next, and the last before the first.
pub data Loop { lines: List<Size> }

pub spec fn are_in_range(causes: [List<Size>]) -> Bool {
  every direct in causes {
    every cause in direct { cause < causes.size }
  }
}

pub spec fn is_direct(causes: [List<Size>], cause: Int, effect: Int) -> Bool {
  0 <= cause < causes.size and 0 <= effect < causes.size and causes[effect].has(cause)
}

pub spec fn lists_each_once(order: Order, count: Int) -> Bool {
  order.lines.size == count
    and order.places.size == count
    and (every place, line in order.lines { line < count and order.places[line] == place })
    and (every line, place in order.places { place < count and order.lines[place] == line })
}

pub spec fn is_causal(causes: [List<Size>], order: Order) -> Bool {
  lists_each_once(order, causes.size) and are_in_range(causes) and every effect, direct in causes {
    every cause in direct { order.places[cause] < order.places[effect] }
  }
}

pub spec fn is_loop(causes: [List<Size>], lines: [Size]) -> Bool {
  lines.size > 0
    and is_direct(causes, lines[lines.size - 1], lines[0])
    and every at in 1..lines.size { is_direct(causes, lines[at - 1], lines[at]) }
}

// A depth-first search from effects to their causes. The graph library has one too, but it claims
// nothing about the cycles that it finds.
pub fn causal_order(causes: [List<Size>]) -> Order {
  proved require are_in_range(causes)
  claim if succeeds { is_causal(causes, result) }
  claim if fails Loop(found) { is_loop(causes, found.lines) }

  var search = Search { order: [], progress: List.filled(causes.size, Progress.unseen), path: [] }
  for start in 0..causes.size {
    invariant search.is_sound(causes) and search.path.is_empty()
    invariant every line in 0..start { search.progress[line] is not :unseen }

    if search.progress[start] is :unseen { search.enter(start) }
    while not search.path.is_empty() {
      decreases (search.unseen_count(), search.path.size, search.causes_left(causes))

      search.step(causes)
    }
  }

  places = search.progress.map(progress => {
    :placed(place) = progress else panic("the search has placed every line")
    place
  })

  // No line has two places and no place has two lines, so there are as many of each.
  proof pigeonhole_in_range(search.order, line => line, 0, causes.size)
  proof pigeonhole_in_range(places, place => place, 0, search.order.size)
  Order { lines: search.order, places }
}

type Progress =
  | unseen
  | waiting(depth: Size, causes_placed: Size)  // It's at `path[depth]`.
  | placed(place: Size)                        // It's at `order[place]`.

// Each line in `path` is waiting for the next, which is one of its causes.
type Search { order: List<Size>, progress: List<Progress>, path: List<Size> }

spec fn Search.is_sound(self, causes: [List<Size>]) -> Bool {
  are_in_range(causes)
    and @progress.size == causes.size
    and (every place, line in @order { line < causes.size and @progress[line] == :placed(place) })
    and (every depth, line in @path {
      line < causes.size and @progress[line] is :waiting(at, _) and at == depth
    })
    and (every depth in 1..@path.size { is_direct(causes, @path[depth], @path[depth - 1]) })
    and every line, progress in @progress {
      match progress {
        :unseen => true
        :waiting(depth, causes_placed) => depth < @path.size
          and @path[depth] == line
          and every at, cause in causes[line] {
            if at < causes_placed { @progress[cause] is :placed(_) }
          }
        :placed(place) => place < @order.size
          and @order[place] == line
          and every cause in causes[line] { @progress[cause] is :placed(at) and at < place }
      }
    }
}

// Each step enters a line, places one, or moves past a cause, and so lowers one of these in turn.
spec fn Search.work_left(self, causes: [List<Size>]) -> (Int, Int, Int) {
  (@unseen_count(), @path.size, @causes_left(causes))
}

spec fn Search.unseen_count(self) -> Int { @progress.count(progress => progress is :unseen) }

// How many causes of the last line in the path are still to be looked at.
spec fn Search.causes_left(self, causes: [List<Size>]) -> Int {
  line = @path.last() else return 0
  some(:waiting(_, causes_placed)) = @progress.get(line) else return 0
  max((causes.get(line)?.size else 0) - causes_placed, 0)
}

fn Search.enter(edit self, line: Size) {
  @progress[line] = :waiting(@path.size, 0)
  @path.push(line)
}

// Looks at the next cause of the last line in the path, or places that line if none is left.
fn Search.step(edit self, causes: [List<Size>]) {
  proved require @is_sound(causes) and not @path.is_empty()
  claim if succeeds {
    @is_sound(causes) and @work_left(causes) < (old self).work_left(causes)
  }

  claim if fails Loop(found) { is_loop(causes, found.lines) }
  claim every line, was in old @progress {
    if was is not :unseen { @progress[line] is not :unseen }
  }

  line = @path[@path.size - 1]
  :waiting(depth, causes_placed) = @progress[line] else panic("a line in the path is waiting")
  cause = causes[line].get(causes_placed) else {
    @progress[line] = :placed(@order.size)
    @order.push(line)
    @path.truncate(depth)
    return
  }

  match @progress[cause] {
    :unseen => @enter(cause)
    :waiting(from, _) => fail Loop { lines: @path[from..].reversed() }
    :placed(_) => @progress[line] = :waiting(depth, causes_placed + 1)
  }
}
