// A store and its first deliveries, for the tests of several commands.
import ./scenes { Setup, append, license, perform, publish }

// Ann's license is for the high court, which has a and b, and Bo's is for the low court, which has
// c.
pub const two_courts = Setup {
  batch: [
    license("ann", "high"),
    license("bo", "low"),
    publish("b", "high", "two"),
    publish("a", "high", "one"),
    publish("c", "low", "six"),
  ],
}

// Ann confirms her first package. It also has a long document, which makes a full copy costly.
pub fn confirm_first_package() {
  append("2026-01-01", [publish("long", "high", "word ".repeat(100))])
  perform("cut s ann --at 2026-01-02")
  perform("confirm s ann 1 --at 2026-01-02")
}
