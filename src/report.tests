import ./trial { Timing }

test "a trial is reported with what was saved" {
  trial = Trial {
    threads: 4,
    repeats: 3,
    unbundled: Timing { handoffs: 8000, time: 5ms },
    bundled: Timing { handoffs: 100, time: 1250us },
    plain_time: 2ms,
    checksum: 255,
  }

  expect of_trial(trial) == """
    4 threads, best of 3  steps  bundles
    handoffs              8,000      100
    time (ms)             5.000    1.250

    Bundling saved 7,900 of 8,000 handoffs, and ran 4.00 times as fast.
    One thread with no pool took 2.000 ms.
    Every step had the same result in every run (checksum 00000000000000ff).

    """
}

test "a winner whose time has changed has the new one in its row, and the old one below" {
  tried: List<Candidate> = [Candidate { slack: none, jobs: 5, build_time: 1600 }]
  choice = Choice { cores: 2, tried, winner: 0, usual_time: 1800, time_before_move: 1700 }
  expect of_choice(choice) == """
    cores: 2  jobs  build time (ns)
    steps        5            1,600
    Chose steps.
    Its build time was 1,700 ns before --first moved its bundles.

    """
}
