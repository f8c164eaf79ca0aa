import ./protocol { Notice }
import ./samples { after_death_of, worker }

test "a packet is sent again until its receipt comes, or its recipient dies" {
  var link = Link.new(worker(0))
  letter = Letter.restarted(Notice { started: worker(0), to: worker(1) })
  first = link.send(letter)
  second = link.send(letter)
  expect first.to == worker(1) and first.receipt().to == worker(0)
  expect link.resend(first.serial, Roster.new()) == first

  link.on_receipt(first.receipt().serial)
  expect link.resend(first.serial, Roster.new()) is none
  expect link.resend(second.serial, after_death_of(2)) == second
  expect link.resend(second.serial, after_death_of(1)) is none
}
