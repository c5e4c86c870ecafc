// What a person builds, and how the islands grow.
part of world

// Each call that a city gets through earns some glass, and every so often a dark city lights up.
const glass_per_call = 4
const calls_per_new_city = 60

pub type CantBuild = already_laid | too_little_glass(needed: Int) | no_converter_left

pub fn World.lay_fiber(edit self, a: City, b: City, chosen: Color? = none) {
  require a != b

  fiber = Fiber.between(a, b)
  needed = ribbons.glass_for(fiber)
  if @network.fibers.has(fiber) { fail CantBuild.already_laid }
  if needed > @glass { fail CantBuild.too_little_glass(needed) }
  @network.lay_fiber(a, b)
  @glass -= needed
  @ribbons[fiber] = Ribbon { ..Ribbon.of(fiber), swell: 0.5, shine: 1 }
  for city in [a, b] { @flash_building(city) }
  @retry_waiting_request(chosen)
}

pub fn World.place_converter(edit self, city: City, chosen: Color? = none) {
  require not @network.converters.has(city)

  if not @install_converter(city) { fail CantBuild.no_converter_left }
  @retry_waiting_request(chosen)
}

// Returns false if there's none left.
fn World.install_converter(edit self, city: City) -> ignorable Bool {
  if not @network.place_converter(city) { return false }
  @flash_building(city)
  true
}

fn World.flash_building(edit self, city: City) {
  @flashes.push(Flash { cause: :building, city, due: @time })
}

// The city in which the report offers a converter, to let its refused request through. Calls come
// and go while a report is open, so the offer stands only while the same one would be made afresh.
pub fn World.cure(self) -> City? {
  // The offer is never held back while it's good and there's a converter left.
  claim if @report is some(shown)
      and shown.outcome is :refused(:mismatch(some(helpful)))
      and spectrum.explain(@network, shown.from, shown.to) returns afresh
      and afresh.obstacle == :mismatch(helpful)
      and @network.converters.size < 3
      and not @network.converters.has(helpful) {
    result == helpful
  }

  report = try @report
  :refused(:mismatch(some(city))) = report.outcome else return none
  if @network.converters.size == converter_supply or @network.converters.has(city) { return none }
  if spectrum.explain(@network, report.from, report.to).obstacle != :mismatch(city) { return none }
  city
}

// Places the converter that's offered, and makes the card's request again, even if that's no longer
// waiting on the map.
pub fn World.take_cure(edit self, chosen: Color? = none) {
  // An offer is always good, whatever has happened since the refusal.
  claim if (old self).cure() is some(city) and old @report is some(refused) {
    @network.converters == old @network.converters + [city]
      and @report is some(shown)
      and (shown.from, shown.to) == (refused.from, refused.to)
      and shown.outcome is :connected(_, _, _)
  } else {
    identical(self, old self)
  }

  city = @cure() else return
  Report { from, to, .. } = copy @report else never
  @install_converter(city)
  @request(from, to, chosen: chosen)
}

// If a person's request is waiting on the map, what they built may be just what it needed. It's
// made again in the color that's `chosen` now.
fn World.retry_waiting_request(edit self, chosen: Color?) {
  waiting = copy @on_map
  @hide_gaps()
  if waiting is some(report) and report.is_opened_by_you {
    @request(report.from, report.to, chosen: chosen)
  }
}

fn World.prosper(edit self) {
  @glass += glass_per_call
  if @tally.connected % calls_per_new_city != 0 { return }
  city = City.all.first_where(it => not @cities.has(it)) else return
  @cities.push(city)
  @flashes.push(Flash { cause: :waking, city, due: @time })
}
