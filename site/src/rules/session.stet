// The groves that this tab has opened since it was loaded, each with its own Undo and Redo.
import extra/undo { History }
import ./canopy { Canopy }
import ./journal { Place }

// A grove as this tab last had it, and the steps that lead back and on from there.
type Timeline { canopy: Canopy, history: History<Canopy> }
  // By default, a History would forget all but its last thousand steps.
  claim @history.max_steps == Size.max_items()

fn Timeline.new(take canopy: Canopy) -> Timeline {
  Timeline { canopy, history: History<Canopy>.new(max_steps: Size.max_items()) }
}

pub type Session { pub readonly place: Place, timelines: Map<Place, Timeline> }
  claim @timelines.has(@place)

pub fn Session.new(place: Place, take canopy: Canopy) -> Session {
  claim result.place == place and result.canopy() == old canopy
  claim not result.can_undo() and not result.can_redo()

  var timelines = Map<Place, Timeline>()
  timelines[place] = Timeline(canopy)
  Session { place, timelines }
}

fn Session.current(self) -> edit Timeline { @timelines.get(@place) else never }

pub fn Session.canopy(self) -> Canopy { @current().canopy }

pub fn Session.canopy_at(self, place: Place) -> Canopy? { @timelines.get(place)?.canopy }

pub fn Session.can_undo(self) -> Bool { @current().history.can_undo() }

pub fn Session.can_redo(self) -> Bool { @current().history.can_redo() }

// Opens a grove as it's found now, which another tab may have changed. It may be the open one.
pub fn Session.open(edit self, place: Place, found: Canopy) {
  claim @place == place and @canopy() == found and @keeps_other_groves(old self)
  claim if old @canopy_at(place) == found {
    identical(@timelines, old @timelines)
  } else {
    not @can_undo() and not @can_redo()
  }

  if @canopy_at(place) != found { @timelines[place] = Timeline(found) }
  @place = place
}

// A change that isn't a new step is undone along with the one before it.
pub fn Session.change(edit self, next: Canopy, is_new_step: Bool = true) {
  claim @place == old @place and @canopy() == next and @keeps_other_groves(old self)

  edit timeline = @current()
  if is_new_step { timeline.history.record(timeline.canopy) }
  timeline.canopy = next
}

pub fn Session.undo(edit self) -> ignorable Bool {
  claim @place == old @place and result == old @can_undo() and @keeps_other_groves(old self)

  edit timeline = @current()
  timeline.history.undo(edit timeline.canopy)
}

pub fn Session.redo(edit self) -> ignorable Bool {
  claim @place == old @place and result == old @can_redo() and @keeps_other_groves(old self)

  edit timeline = @current()
  timeline.history.redo(edit timeline.canopy)
}

// Each grove but the open one has the shading and the steps that it had.
pub spec fn Session.keeps_other_groves(self, before: Session) -> Bool {
  every other: Place {
    other == @place or identical(@timelines.get(other), before.timelines.get(other))
  }
}

// The harm to rule out: a slip, such as Clear, that's there for good once you've played elsewhere.
pub proof fn a_slip_can_be_undone(before: Session, slip: Canopy, away: Place, other: Canopy) {
  require away != before.place
  claim undone_and_redone(before, slip, away, other) == (before.canopy(), slip)
}

fn undone_and_redone(
  before: Session,
  slip: Canopy,
  away: Place,
  other: Canopy,
) -> (Canopy, Canopy) {
  var session = before
  session.change(slip)
  session.open(away, other)
  session.undo()
  session.open(before.place, slip)
  session.undo()
  undone = session.canopy()
  session.redo()
  (undone, session.canopy())
}
