import ./helpers { dipole_at, is_near, sharing }

// Two 40 dBm transmitters are stacked above a receiving dipole, so each path is capped at 30 dB.
fn stacked(receiver: Receiver) -> Site {
  a = Transmitter { name: "A", frequency_hz: 150_000_000, power_dbm: 40.0 }
  b = Transmitter { name: "B", frequency_hz: 151_000_000, power_dbm: 37.0 }
  Site {
    max_order: 3,
    antennas: [
      Antenna { ..dipole_at(0.0, 0.0, 30.0), transmitters: [b, a] },
      Antenna { ..dipole_at(0.0, 0.0, 20.0), receivers: [receiver] },
    ],
  }
}

fn listening(low_hz: Hertz, high_hz: Hertz) -> Receiver {
  Receiver { name: "R", low_hz, high_hz, intercept_dbm: 10.0, rejection_db: 40.0 }
}

// Each product's frequency, and its level to the nearest dB.
fn heard(mast: Site) -> List<(Int, F64)> {
  of(mast).receptions[0].predictions
    .map(listed => (listed.product.frequency_hz, listed.level.dbm.round()))
}

test "a carrier loses its path and the filter before it mixes" {
  expect heard(stacked(listening(149_000_000, 149_000_000))) == [(149_000_000, -113.0)]
  expect heard(stacked(listening(152_000_000, 152_000_000))) == [(152_000_000, -116.0)]
}

test "a carrier in the passband is listed unfiltered, and the strongest comes first" {
  expect heard(stacked(listening(149_000_000, 150_000_000)))
    == [(150_000_000, 10.0), (149_000_000, -33.0)]
}

test "a transmitter on the receiver's own antenna has no path loss" {
  receiver = listening(149_000_000, 149_000_000)
  var mast = stacked(receiver)
  mast.antennas.truncate(1)
  mast.antennas[0].receivers.push(receiver)
  expect heard(mast) == [(149_000_000, -23.0)]
}

test "a duplexer belongs to its own receiver, even if another shares the antenna" {
  bare = Receiver { name: "bare", low_hz: 153_993_750, high_hz: 154_006_250, rejection_db: 10.0 }
  mast = sharing(47.0, 44.0, [
    Receiver { ..bare, name: "behind", duplexer_db: 80.0 },
    bare,
    Receiver { ..bare, name: "zero", duplexer_db: 0.0 },
    Receiver { ..bare, name: "deepest", duplexer_db: 1000.0, rejection_db: 1000.0 },
  ])

  levels = of(mast).receptions.flat_map(
    reception => reception.predictions.map(
      listed => (reception.listener.receiver.name, listed.level.dbm, listed.level.is_saturated)
    )
  )

  expect levels == [
    ("bare", 34.0, true),
    ("behind", -172.0, false),
    ("deepest", -5902.0, false),
    ("zero", 34.0, true),
  ]
}

test "a duplexer takes nothing off a carrier on the passband's edge" {
  edge = Receiver { name: "R", low_hz: 154_000_000, high_hz: 155_000_000, duplexer_db: 70.0 }
  expect heard(sharing(10.0, 0.0, [edge])) == [(155_000_000, 10.0), (154_000_000, -90.0)]
  expect heard(sharing(10.0, 0.0, [Receiver { ..edge, high_hz: 154_999_999 }]))
    == [(154_000_000, -230.0)]
  expect heard(sharing(10.0, 0.0, [Receiver { ..edge, low_hz: 155_000_000 }]))
    == [(155_000_000, 10.0)]
}

test "a duplexer changes nothing on an antenna that has no transmitter" {
  receiver = Receiver { ..listening(149_000_000, 149_000_000), duplexer_db: 90.0 }
  expect heard(stacked(receiver)) == [(149_000_000, -113.0)]
}

test "each carrier's path is worked out at its own frequency" {
  var mast = stacked(listening(150_000_000, 600_000_000))
  mast.max_order = 1
  mast.antennas[0].transmitters[0].frequency_hz = 600_000_000
  mast.antennas[1].height_m = 30.0
  mast.antennas[1].east_m = 10.0
  levels = of(mast).receptions[0].predictions.map(listed => listed.level.dbm)
  expect is_near(levels[0], 40.0 - 31.67) and is_near(levels[1], 37.0 - 43.71)
}

test "a product is listed under every receiver that it lands in" {
  receiver = listening(149_000_000, 149_000_000)
  var mast = stacked(receiver)
  mast.antennas[1].receivers.push(Receiver { ..receiver, name: "Q" })
  expect of(mast).receptions.map(each => "{each.listener.receiver.name} {each.predictions.size}")
    == ["Q 1", "R 1"]
}

test "the faintest carriers that a site can have still make a product" {
  var mast = stacked(Receiver { ..listening(1_000_000, 1_000_000), rejection_db: 1000.0 })
  for edit antenna in mast.antennas {
    antenna.null_depth_db = 1000.0
    for edit transmitter in antenna.transmitters { transmitter.power_dbm = -1000.0 }
  }

  expect heard(mast) == [(1_000_000, 2.0 * -3000.0 - 10.0)]
}

test "the faintest carriers behind the deepest duplexer still make a product" {
  receiver = Receiver {
    ..listening(1_000_000, 1_000_000),
    rejection_db: 1000.0,
    duplexer_db: 1000.0,
  }

  expect heard(sharing(-1000.0, -1000.0, [receiver])) == [(1_000_000, 2.0 * -3000.0 - 10.0)]
}

test "products of the same level go by order, and then by frequency" {
  // With an intercept this low, every product saturates at the one level that both carriers have.
  var mast = stacked(Receiver { name: "R", low_hz: 1, high_hz: 302_000_000, intercept_dbm: -50.0 })
  mast.antennas[0].transmitters[0].power_dbm = 40.0
  expect heard(mast).all(listed => listed.1 == 10.0)
  expect heard(mast).map(listed => listed.0 / 1_000_000) == [150, 151, 1, 300, 301, 302, 149, 152]
}
