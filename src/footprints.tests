// With so few values, generated footprints often meet.
type Pick = first | second | unknown
data Sample { specificities: List<Pick>, longhands: List<Pick> }

fn footprint_of(sample: Sample) -> Footprint {
  Footprint {
    specificities: sample.specificities.map(pick => {
      if pick == :unknown { none } else { some(Specificity { classes: Int(pick) }) }
    }),
    longhands: sample.longhands.map(pick => if pick == :unknown { none } else { some("{pick}") }),
  }
}

fn could_meet(ours: [Pick], theirs: [Pick]) -> Bool {
  ours.any(our => theirs.any(their => our == their or our == :unknown or their == :unknown))
}

test "the last clash is the one that a search would find" (
  placed: List<(Sample, u8)>,
  probe: Sample,
) {
  var places = LastPlaces.new(), expected = 0
  for (sample, place) in placed {
    places.record(footprint_of(sample), place)
    if could_meet(sample.specificities, probe.specificities)
        and could_meet(sample.longhands, probe.longhands) {
      expected = max(expected, Int(place))
    }
  }

  expect places.last_clash(footprint_of(probe)) == expected
}
