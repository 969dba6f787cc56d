// Tracks what rules could set, and the last place in the sheet where each thing is set.

import ./specificity { Specificity }

// A rule could set each of these longhands at each of these specificities. In either list, none
// stands for one that isn't known, and so could be any.
pub data Footprint { specificities: List<Specificity?>, longhands: List<Text?> }

pub fn Footprint.add_specificities(edit self, more: [Specificity?]) {
  claim @longhands == old @longhands
  claim every each: Specificity? {
    @specificities.has(each) == ((old @specificities).has(each) or more.has(each))
  }

  for each in more { @specificities.push_unique(each) }
}

pub spec fn could_tie(a: Specificity?, b: Specificity?) -> Bool { a is none or b is none or a == b }

pub spec fn could_be_same(a: Text?, b: Text?) -> Bool { a is none or b is none or a == b }

// Whether the order of two rules could decide a property.
pub spec fn could_clash(a: Footprint, b: Footprint) -> Bool {
  (any x in a.specificities {
    any y in b.specificities { could_tie(x, y) }
  })
    and any x in a.longhands {
      any y in b.longhands { could_be_same(x, y) }
    }
}

// Finds the last obstacle to a move without looking at the rules between, which would make
// compiling a sheet take quadratic time.
pub type LastPlaces {
  by_specificity: Map<Specificity, Layer> = Map(),
  of_unknown_specificity: Layer = Layer {},
  of_all: Layer = Layer {},
}

// The last places among some of the rules. Where nothing has been set, that's the top of the sheet.
type Layer { by_longhand: Map<Text, Size> = Map(), of_unknown_longhand: Size = 0, of_all: Size = 0 }

pub fn LastPlaces.new() -> LastPlaces { LastPlaces {} }

// Whether a rule with this footprint is known to be at this place or a later one.
pub spec fn LastPlaces.covers(self, footprint: Footprint, place: Int) -> Bool {
  every specificity: Specificity?, longhand: Text? {
    if could_set(footprint, specificity, longhand) { @last(specificity, longhand) >= place }
  }
}

spec fn LastPlaces.covers_one(
  self,
  specificity: Specificity?,
  longhand: Text?,
  place: Int,
) -> Bool {
  every x: Specificity?, y: Text? {
    if could_tie(specificity, x) and could_be_same(longhand, y) { @last(x, y) >= place }
  }
}

spec fn could_set(footprint: Footprint, specificity: Specificity?, longhand: Text?) -> Bool {
  (any each in footprint.specificities { could_tie(each, specificity) })
    and any each in footprint.longhands { could_be_same(each, longhand) }
}

spec fn LastPlaces.is_no_earlier_than(self, before: LastPlaces) -> Bool {
  every specificity: Specificity?, longhand: Text? {
    @last(specificity, longhand) >= before.last(specificity, longhand)
  }
}

// Returns the last place with a rule that could clash with this footprint, or else 0.
pub fn LastPlaces.last_clash(self, footprint: Footprint) -> Size {
  claim every other: Footprint, place: Size {
    if @covers(other, place) and could_clash(other, footprint) { place <= result }
  }

  var last: Size = 0
  for done, specificity in footprint.specificities {
    invariant every x in footprint.specificities[..done] {
      every y in footprint.longhands { @last(x, y) <= last }
    }

    for longhand in footprint.longhands { last = max(last, @last(specificity, longhand)) }
  }

  last
}

pub fn LastPlaces.record(edit self, footprint: Footprint, place: Size) {
  claim @covers(footprint, place)
  claim every other: Footprint, earlier: Size {
    if (old self).covers(other, earlier) { @covers(other, earlier) }
  }

  for done, specificity in footprint.specificities {
    invariant @is_no_earlier_than(old self)
    invariant every x in footprint.specificities[..done] {
      every y in footprint.longhands { @covers_one(x, y, place) }
    }

    for longhand in footprint.longhands { @record_one(specificity, longhand, place) }
  }
}

fn LastPlaces.last(self, specificity: Specificity?, longhand: Text?) -> Size {
  known = specificity else return @of_all.last(longhand)
  unknown = @of_unknown_specificity.last(longhand)
  if @by_specificity.get(known) is some(layer) {
    max(layer.last(longhand), unknown)
  } else {
    unknown
  }
}

fn LastPlaces.record_one(edit self, specificity: Specificity?, longhand: Text?, place: Size) {
  claim @is_no_earlier_than(old self) and @covers_one(specificity, longhand, place)

  @of_all.record(longhand, place)
  if specificity is some(known) {
    @by_specificity.get_or_insert(known, Layer {}).record(longhand, place)
  } else {
    @of_unknown_specificity.record(longhand, place)
  }
}

fn Layer.last(self, longhand: Text?) -> Size {
  known = longhand else return @of_all
  max(@by_longhand.get(known) else 0, @of_unknown_longhand)
}

fn Layer.record(edit self, longhand: Text?, place: Size) {
  claim every other: Text? {
    @last(other) >= (old self).last(other)
      and if could_be_same(longhand, other) { @last(other) >= place }
  }

  @of_all = max(@of_all, place)
  if longhand is some(known) {
    edit last = @by_longhand.get_or_insert(known, place)
    last = max(last, place)
  } else {
    @of_unknown_longhand = max(@of_unknown_longhand, place)
  }
}
