// One grant's secrets: the stand-in that it has given each value, and how far it shifts dates.
import sha256
import time { Date, DayNumber }
import server/store
import ./made_up
import ./value { RealDate, Value }

// Whole weeks, so that a weekday stays what it was.
pub type WeeksBack = Int where 4 <= it <= 260

// A made-up day is at most this many days from where the shift would put the real one.
const near = 365

// Where that range is crowded, it's widened, up to one with three times as many days as can be
// loaded.
const widest = 512 * near
const draws_per_range = 16

// A real value is remembered by its hash, so a long text takes no more room than a short one.
pub type Fingerprint = [u8; 32]

pub type Disguise {
  pub readonly weeks_back: WeeksBack,
  pub readonly stand_ins: Map<Fingerprint, Value> = Map(),
  pub readonly stands_for: Map<Value, Fingerprint> = Map(),
  pub readonly day_stand_ins: Map<DayNumber, DayNumber> = Map(),
  pub readonly day_stands_for: Map<DayNumber, DayNumber> = Map(),
}
  // No two values share a stand-in.
  claim every real, stand_in in @stand_ins { @stands_for.get(stand_in) == real }
  // Nor do two days, and none stands for itself.
  claim every real, stand_in in @day_stand_ins {
    @day_stands_for.get(stand_in) == real and stand_in != real
  }
  // A day is taken only if it's a stand-in.
  claim every stand_in, real in @day_stands_for { @day_stand_ins.get(real) == stand_in }

pub Disguise is store.Row

pub fn Disguise.new(weeks_back: WeeksBack) -> Disguise { Disguise { weeks_back } }

pub fn Disguise.draw() -> Disguise { Disguise(4 + Random.below(257)) }

pub fn fingerprint(real: Value) -> Fingerprint {
  match real {
    :text(text) => sha256.sha256("text {text}")
    :integer(number) => sha256.sha256("integer {number}")
    :null | :number(_) | :boolean(_) | :date(_, _) => panic("only text and integers are hashed")
  }
}

pub fn Disguise.stand_in_count(self) -> Int { @stand_ins.size + @day_stand_ins.size }

// Whether this is `earlier` with, at most, some more stand-ins.
pub fn Disguise.extends(self, earlier: Disguise) -> Bool {
  @weeks_back == earlier.weeks_back
    and earlier.stand_ins.all((real, stand_in) => @stand_ins.get(real) == stand_in)
    and earlier.day_stand_ins.all((real, stand_in) => @day_stand_ins.get(real) == stand_in)
}

// Building a slice only adds stand-ins, so if it leaves as many, there's nothing new to save.
pub spec fn Disguise.grew_from(self, earlier: Disguise) -> Bool {
  @extends(earlier) and (@stand_in_count() > earlier.stand_in_count() or identical(self, earlier))
}

// Returns the stand-in for a text or an integer, and invents one if the value is new.
pub fn Disguise.stand_in(edit self, real: Value) -> Value {
  claim @stand_ins.get(fingerprint(real)) == result
  claim @grew_from(old self) and @stand_in_count() <= (old self).stand_in_count() + 1
  claim if not (old self).stand_ins.has(fingerprint(real)) { result != real }

  key = fingerprint(real)
  if @stand_ins.get(key) is some(known) { return known }

  var tries = 0
  loop {
    invented = made_up.like(real, tries)
    if invented != real and not @stands_for.has(invented) {
      @stand_ins[key] = invented
      @stands_for[invented] = key
      return invented
    }

    tries += 1
  }
}

// Returns the stand-in for a day, and draws one if the day is new.
pub fn Disguise.day_stand_in(edit self, day: RealDate) -> Date {
  claim @day_stand_ins.get(day.day_number()) == result.day_number() and result != day
  claim @grew_from(old self) and @stand_in_count() <= (old self).stand_in_count() + 1
  claim if not (old self).day_stand_ins.has(day.day_number()) {
    spec center = day.day_number() - 7 * @weeks_back
    -365 <= result.day_number() - center <= 365 or (old self).is_crowded(center)
  }

  real = day.day_number()
  if @day_stand_ins.get(real) is some(known) { return Date.from_day_number(known) }

  center = shifted(day, @weeks_back).day_number()
  var reach = near
  loop {
    for _ in 0..draws_per_range {
      drawn = center - reach + Random.below(2 * reach + 1)
      if drawn != real and not @day_stands_for.has(drawn) {
        @day_stand_ins[real] = drawn
        @day_stands_for[drawn] = real
        return Date.from_day_number(drawn)
      }
    }

    if reach > near or @is_crowded(center) { reach = min(2 * reach, widest) }
  }
}

// Whether half of the days near `center`, or more, are taken.
fn Disguise.is_crowded(self, center: DayNumber) -> Bool {
  claim result
    == (range_list(center - 365, center + 366).count(day => @day_stands_for.has(day)) >= 366)

  var taken = 0
  for day in center - near..center + near + 1 {
    if @day_stands_for.has(day) { taken += 1 }
  }

  taken > near
}

pub fn shifted(day: RealDate, weeks_back: WeeksBack) -> Date {
  claim time.days_between(result, day) == 7 * weeks_back
  claim result != day
  claim never panics

  day.plus_days(-7 * weeks_back) else panic("a loaded date is centuries after the first one")
}

pub proof fn days_between_dates_are_preserved(
  first: RealDate,
  second: RealDate,
  weeks_back: WeeksBack,
) {
  claim time.days_between(shifted(first, weeks_back), shifted(second, weeks_back))
    == time.days_between(first, second)
}

pub proof fn no_stand_in_is_shared(disguise: Disguise, first: Fingerprint, second: Fingerprint) {
  require first != second and disguise.stand_ins.has(first)

  claim disguise.stand_ins.get(first) != disguise.stand_ins.get(second)
}
