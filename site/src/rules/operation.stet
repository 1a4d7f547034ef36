// One operation of a tool: how long it takes, and what it asks of the spindles and the axes.
import json { Json }

// Times are whole hundredths of a second, so the figures on the page always add up exactly.
pub type Hundredths = Int

pub type FineDecimal = Decimal(5)

// A length and a feed share a unit, so a time comes out the same in millimeters and in inches.
pub type Distance = FineDecimal where 0 <= it <= 10_000, "Enter a number from 0 to 10,000."
pub type Rpm = Int where 0 <= it <= 200_000, "Enter a whole number from 0 to 200,000."
pub type Seconds = Decimal(2) where 0 <= it <= 3600, "Enter from 0 to 3,600 seconds."

pub table Spindle | label: Str {
  main            | "Main spindle"
  sub             | "Sub spindle"
}

// With a live tool, the speed is the tool's own, and the spindle has to hold the part still.
pub table Drive | label: Str  | uses_main: Bool | uses_sub: Bool | is_live: Bool {
  main          | "Main"      | true            | false          | false
  sub           | "Sub"       | false           | true           | false
  both          | "Both"      | true            | true           | false
  main_live     | "Main live" | true            | false          | true
  sub_live      | "Sub live"  | false           | true           | true
  neither       | "None"      | false           | false          | false
}

pub Drive is Json

pub fn Drive.uses(self, spindle: Spindle) -> Bool {
  match spindle {
    :main => @uses_main
    :sub => @uses_sub
  }
}

// What an operation does with an axis, for all of its time.
pub table AxisUse | label: Str {
  holds           | "Holds"
  feeds           | "Feeds"
  moves           | "Moves"
}

pub AxisUse is Json

// `axis` is the id of one of the job's axes.
pub data Usage is Json { axis: Int, use: AxisUse }

// A rate is feed × rpm, in hundred-thousandths of the job's unit a minute.
pub type AxisDemand = held | fed(rate: Int) | moved

// Whether two operations that both demand just this can run together.
pub fn AxisDemand.is_shareable(self) -> Bool { self is :held or (self is :fed(rate) and rate > 0) }

pub data Operation is Json {
  name: Text = "",
  tool: Text = "",
  length: Distance? = none,
  feed: Distance? = none,  // This is the distance for each revolution.
  rpm: Rpm? = none,
  extra: Seconds? = none,  // This covers indexing, rapids and dwells.
  drive: Drive = :main,
  after: List<Int> = [],    // These are the ids of its prerequisites.
  is_pinned: Bool = false,  // A pinned operation is never suggested for another column.
  uses: List<Usage> = [],   // It leaves any other axis alone.
  is_off: Bool = false,     // One that's off is skipped, and keeps all that was typed.
}

pub fn Operation.title(self) -> Text {
  if @name.is_blank() { "Unnamed operation" } else { @name }
}

// What an untimed cut needs: a length for its feed, or a feed and a speed for its length.
pub type Missing = length | feed_or_speed

// It's none unless this is an untimed cut. One that's off cuts nothing.
pub fn Operation.missing(self) -> Missing? {
  if @is_off { return none }
  match @length {
    none if units(@feed) > 0 => :length
    some(length) if length > 0 and @units_a_minute() == 0 => :feed_or_speed
    else => none
  }
}

pub fn Operation.is_untimed(self) -> Bool { @missing() is not none }

// Whichever of its three numbers is forgotten, a cut doesn't just drop out of the cycle unnoticed.
pub proof fn a_forgotten_number_is_noticed(cut: Operation) {
  require not cut.is_off and cut.cutting_time() > 0
  claim cut.missing() is none
  claim Operation { ..cut, length: none }.missing() == some(:length)
  claim Operation { ..cut, feed: none }.missing() == some(:feed_or_speed)
  claim Operation { ..cut, rpm: none }.missing() == some(:feed_or_speed)
}

// This is length ÷ (feed × rpm), to the nearest hundredth of a second.
pub fn Operation.cutting_time(self) -> Hundredths {
  spec rate = (@feed?.units else 0) * (@rpm else 0)
  claim result >= 0
  claim if rate == 0 { result == 0 }
  claim if rate > 0 {
    -rate <= 2 * (result * rate - (@length?.units else 0) * 60 * 100) <= rate
  }

  speed = @units_a_minute()
  if speed == 0 { return 0 }
  (2 * units(@length) * hundredths_a_minute + speed) / (2 * speed)
}

pub fn Operation.duration(self) -> Hundredths {
  claim result >= 0
  claim if @is_off {
    result == 0
  } else {
    result - @cutting_time() == if @extra is some(seconds) { seconds.units } else { 0 }
  }

  if @is_off { return 0 }
  @cutting_time() + (@extra?.units else 0)
}

// The speed at which this needs the spindle to turn. It's none if any speed will do.
pub fn Operation.demand(self, spindle: Spindle) -> Rpm? {
  claim result == match (@drive, spindle) {
    (:main, :main) | (:sub, :sub) | (:both, _) => @rpm
    (:main_live, :main) | (:sub_live, :sub) => some(0)
    else => none
  }

  if not @drive.uses(spindle) { return none }
  if @drive.is_live { 0 } else { @rpm }
}

// It's none if this leaves the axis alone.
pub fn Operation.use_of(self, axis: Int) -> AxisUse? {
  claim match result {
    some(use) => @uses.has(Usage { axis, use })
    none => every usage in @uses { usage.axis != axis }
  }

  @uses.first_where(it => it.axis == axis)?.use
}

pub fn Operation.set_use(edit self, axis: Int, use: AxisUse?) {
  @uses.retain(it => it.axis != axis)
  if use is some(chosen) {
    @uses.insert(@uses.count(it => it.axis < axis), Usage { axis, use: chosen })
  }
}

pub fn Operation.axis_demand(self, axis: Int) -> AxisDemand? {
  match try @use_of(axis) {
    :holds => :held
    :feeds => :fed(@units_a_minute())
    :moves => :moved
  }
}

pub fn Operation.differs_on(self, spindle: Spindle, other: Operation) -> Bool {
  @demand(spindle) is some(speed) and other.demand(spindle) is some(wanted) and speed != wanted
}

const hundredths_a_minute = 6000

fn units(distance: Distance?) -> Int { distance?.units else 0 }

fn Operation.units_a_minute(self) -> Int { units(@feed) * (@rpm else 0) }
