import ./trial { Timing }

test "a trial is reported with what was saved" {
  trial = Trial {
    threads: 4,
    repeats: 3,
    unbundled: Timing { handoffs: 8000, time: 5ms },
    bundled: Timing { handoffs: 100, time: 1250us },
    plain_time: 2ms,
    checksum: 255,
  }

  expect of_trial(trial) == """
    4 threads, best of 3  steps  bundles
    handoffs              8,000      100
    time (ms)             5.000    1.250

    Bundling saved 7,900 of 8,000 handoffs, and ran 4.00 times as fast.
    One thread with no pool took 2.000 ms.
    Every step had the same result in every run (checksum 00000000000000ff).

    """
}
