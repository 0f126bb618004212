// Helpers for the tests that run the real main on a simulated machine.
import server/scenarios
import ./main

pub const shop = """
  random rain ~ bernoulli(0.5)
  bonus = 2 * rain
  drivers = 10 + 5 * bonus
  wait = (40 + 40 * rain) / drivers
  observe bonus > 0
  force bonus = 0
  """

// This forces nothing, so a test adds its own force or scenarios on the lines after it.
pub const rides = """
  random rain ~ bernoulli(0.3)
  random crowd ~ uniform(600, 1100)
  random driver_luck ~ uniform(0, 1)
  bonus = if rain then 0 else 4
  drivers = binomial_at(driver_luck, 400, 0.55 + 0.02 * bonus)
  price = max(12, 3 * crowd / drivers)
  requests = crowd - 10 * price
  wait = 1 + requests / drivers
  observe not rain
  report wait

  """

pub const bonuses = rides + """
  scenario none: bonus = 0
  scenario held: bonus = 0, price = price
  scenario double: bonus = 2 * bonus
  """

// The machine has `shop` and `bonuses` in files of those names.
pub fn with_tool(scene: fn()) {
  scenarios.run(main.main, autostart: false, files: [("shop", shop), ("bonuses", bonuses)], scene)
}

// The lines of a report, with no indent and one space between words.
pub fn unpadded_lines(printed: Str) -> List<Text> {
  printed.lines().map(line => line.words().list().join(" "))
}
