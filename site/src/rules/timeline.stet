// The steps for Undo and Redo, which are the outline's edits and the apps' updates, in order.
import extra/undo
import ./outline { Outline }

pub type Direction = back | forward

// The apps get the next edition at each update.
data Version { outline: Outline, edition: Int }

// `others` has the apps of the editions that can be gone to. Apps is whatever they're kept as.
pub type Timeline<Apps> {
  versions: undo.History<Frozen<Version>>,
  edition: Int = 0,
  others: Map<Int, Apps> = Map(),
}

// Where a step leads. It only has apps if it crosses an update.
pub data Step<Apps> { outline: Outline, apps: Apps? }

pub fn Timeline.new<Apps>() -> Timeline<Apps> {
  Timeline { versions: undo.History.new(max_steps: 200) }
}

pub fn Timeline.record_edit(edit self, before: Outline) { @versions.record(@version(before)) }

pub fn Timeline.record_update(edit self, before: Outline, take apps: Apps) {
  @record_edit(before)
  edition = @edition
  @others.retain((other, _) => other < edition)
  @others[edition] = apps
  @edition += 1
}

// For when the apps are replaced in another way. The edits on this side of any update are left.
pub fn Timeline.forget_updates(edit self) { @others.clear() }

// A step may be refused, so this finds where it leads without taking it.
pub fn Timeline.next_step<Apps: Copy>(self, direction: Direction, now: Outline) -> Step<Apps>? {
  var versions = copy @versions
  version = try go(edit versions, direction, @version(now))
  if version.edition == @edition { return Step { outline: version.outline, apps: none } }
  Step { outline: version.outline, apps: try @others.get(version.edition) }
}

// `apps` are those that the step leaves, which are needed if it crosses an update.
pub fn Timeline.take_step(edit self, direction: Direction, now: Outline, take apps: Apps?) {
  left = @version(now)
  version = go(edit @versions, direction, left) else return
  if take apps is some(replaced) { @others[@edition] = replaced }
  @edition = version.edition
  _ = @others.swap_remove(@edition)
}

fn Timeline.version(self, outline: Outline) -> Frozen<Version> {
  Frozen.of(Version { outline, edition: @edition })
}

fn go(
  edit versions: undo.History<Frozen<Version>>,
  direction: Direction,
  from: Frozen<Version>,
) -> Frozen<Version>? {
  var version = copy from
  has_gone = match direction {
    :back => versions.undo(edit version)
    :forward => versions.redo(edit version)
  }

  if has_gone { version } else { none }
}
