// What the tests on drawn offices have in common.
import crc
import ./requests { Sent }

// A few tests play one seed, because its office has something that's rare. What a seed draws
// changes with any edit to the draws, and the test would then go on passing on some ordinary
// office. So each also has a fingerprint of the office that it's meant to play.
//
// If this fails, don't just paste in the new fingerprint. Undo the change to the draws, or find a
// seed whose office is still as the test's comment describes. A change to the planner can also fail
// it, since people announce the dates on offer and report what the rota says.
pub fn expect_fingerprint(office: Str, fingerprint: Str) {
  expect crc.crc32(0, office).hex(8) == fingerprint
}

// The fingerprint is of all the changes that the scene has sent, and their hours.
pub fn expect_same_office(fingerprint: Str) {
  sent = Sent.note.calls.map(it => "{it.args.hour} {it.args.change}")
  expect_fingerprint(sent.join("\n"), fingerprint)
}
