import ./events { Miss, Outcome }
import ./samples { earned, ended, held, ledger_of, noon, offered, released, sound_check }

test "only a song that played is owed, and only one that never started is free" {
  outcome = each(Outcome.all)
  ledger = ledger_of([earned(1, noon()), ended("blue", outcome, noon() + 20ms)])
  expect ledger.owed.get(1)?.due == if outcome is :played { noon() + 1m + 20ms } else { none }
  expect ledger.heard("blue", time.date(noon())) == if outcome is :not_started { 0 } else { 1 }
}

test "a song is offered once, however the partner's player ends" {
  due = noon() + 1m
  var ledger = ledger_of([earned(1, noon()), ended("blue", :played, noon()), offered(1, due, due)])
  expect ledger.heard("red", time.date(due)) == 1
  ledger.apply(ended("red", each(Outcome.all), due))
  expect ledger.owed.is_empty()
  expect ledger.apply(offered(1, due, due)) fails Impossible {}
}

test "a missed song can't be offered later" {
  miss: Event = :missed(Miss { trial: 1, reason: :late })
  var ledger = ledger_of([earned(1, noon()), ended("blue", :played, noon()), miss])
  expect ledger.apply(offered(1, noon() + 1m, noon() + 2m)) fails Impossible {}
}

test "events out of order are refused" {
  expect ledger_of([earned(2, noon())]) fails Impossible {}
  expect ledger_of([earned(1, noon()), earned(2, noon())]) fails Impossible {}
  expect ledger_of([ended("blue", :played, noon())]) fails Impossible {}
  expect ledger_of([earned(1, noon()), offered(1, noon(), noon())]) fails Impossible {}
  expect ledger_of([
    earned(1, noon()),
    :missed(Miss { trial: 1, reason: :late }),
  ]) fails Impossible {}
}

test "a journal can't begin a song during a hold, repeat a hold or release a free bird" {
  owed = [earned(1, noon()), ended("blue", :played, noon())]
  expect ledger_of([held("blue", noon()), earned(1, noon())]) fails Impossible {}
  expect ledger_of(owed[..] + [held("red", noon()), offered(1, noon(), noon())]) fails Impossible {}
  expect ledger_of([held("blue", noon()), held("blue", noon())]) fails Impossible {}
  expect ledger_of([held("blue", noon()), released("red", noon())]) fails Impossible {}
}

test "a journal can't begin a sound check during a hold or a song, or a song during one" {
  check = sound_check("blue", noon())
  expect ledger_of([
    each(held("blue", noon()), earned(1, noon()), check),
    check,
  ]) fails Impossible {}
  expect ledger_of([check, earned(1, noon())]) fails Impossible {}
}
