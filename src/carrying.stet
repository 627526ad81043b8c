// Carrying an entry through the outline. The odds are previewed at each place on the way, and locks
// apply only where it's dropped.
part of app

pub data Move {
  // Where the entry is in the design, which doesn't change until it's dropped.
  origin: Size,
  places: Frozen<List<Place>>,
  // Which of the places it's at.
  index: Size,
  preview: Frozen<Survey>,
  // The groups where the odds took too long, which aren't tried again.
  slow_groups: Set<EntryId> = Set(),
}

pub type Direction = up | down

// How far to carry an entry: by so many places, or to the top of another group.
pub type Stride = places(Size) | group

pub fn App.pick_up(edit self) {
  if @move is not none { return }
  depth = @selected().depth
  if depth == 0 {
    return @notify("A chest can't be moved, but anything in it can.")
  }

  places = @tables().places_for(@cursor)
  index = places.find_where(place => place.slot.at == @cursor and place.slot.depth == depth)
    else panic("an entry can stay where it is")
  @move = Move { origin: @cursor, places: Frozen.of(places), index, preview: @design.survey }
}

// Returns the places to try, in order.
fn Move.candidates(self, direction: Direction, stride: Stride) -> List<Size> {
  all = List.filled_by(@places.size, index => Size(index))
  ahead = match direction {
    :up => all[..@index].reversed()
    :down => copy all[@index + 1..]
  }

  match stride {
    :places(count) => copy ahead[max(min(count, ahead.size) - 1, 0)..]
    :group =>
      ahead.filter(index => @places[index].is_top and @places[index].group != @places[@index].group)
  }
}

// A group whose draw would be too intricate with the entry in it is passed over. If the odds take
// too long, the entry stays where it is, so that one key can't wait for group after group.
pub fn App.carry(edit self, direction: Direction, stride: Stride) {
  claim before survey_within(_, _, _) { not survey_within failed TooSlow(_) }

  move = copy @move else return
  known = move.preview.chests + @design.survey.chests
  var passed_over = copy move.slow_groups
  for index in move.candidates(direction, stride) {
    place = move.places[index]
    if passed_over.has(place.group) { continue }
    moved = @design.survey.tables.moved(move.origin, place.slot)
    preview = survey_within(@time_limit, moved, known) catch e {
      match e {
        IntricateGroup(group) => @notify_about(group.name, too_intricate)
        TooSlow(_) => {
          @move = Move { ..move, slow_groups: move.slow_groups.union(Set.of([place.group])) }
          return @notify(too_slow)
        }
      }

      _ = passed_over.add(place.group)
      continue
    }

    @move = Move { ..move, index, preview }
    return @select(place.slot.at)
  }
}

// If the move is refused, the entry is still being carried, so that it can go somewhere else.
pub fn App.drop(edit self) {
  move = copy @move else return
  if @propose(move.preview, :moving) {
    @move = none
    @unfold_around_cursor()
  }
}

pub fn App.cancel_move(edit self) {
  if @move.take() is some(move) { @select(move.origin) }
}
