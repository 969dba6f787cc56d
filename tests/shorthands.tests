// Checks the table of shorthands against a second one, for every pair of properties.
//
// This one is written the other way round, from each longhand to what can set it, and with no
// entry that leads to another. Keep it by hand: one made from the first would share its mistakes.

import nested_css { Item, rule, set }
import ../src/properties
import ../src/property_table
import ./helpers { css_of }

// Each longhand before a `<` can be set by each property after it. Brackets give choices, so
// `a[,-b]` is `a` and `a-b`. A `*` is any logical side or axis.
const setters = """
  margin-[top,right,bottom,left] < margin margin-*;
  padding-[top,right,bottom,left] < padding padding-*;
  scroll-margin-[top,right,bottom,left] < scroll-margin scroll-margin-*;
  scroll-padding-[top,right,bottom,left] < scroll-padding scroll-padding-*;
  top right bottom left < inset inset-*;
  width height < [inline,block]-size;
  min-[width,height] < min-[inline,block]-size;
  max-[width,height] < max-[inline,block]-size;
  contain-intrinsic-[width,height] < contain-intrinsic[,-inline,-block]-size;
  overflow-[x,y] < overflow[,-inline,-block];
  overscroll-behavior-[x,y] < overscroll-behavior[,-inline,-block];

  border-[top,right,bottom,left]-[width,style,color] < border border-*;
  border-[top,right,bottom,left]-width < border-width border-*-width;
  border-[top,right,bottom,left]-style < border-style border-*-style;
  border-[top,right,bottom,left]-color < border-color border-*-color;
  border-top-[width,style,color] < border-top;
  border-right-[width,style,color] < border-right;
  border-bottom-[width,style,color] < border-bottom;
  border-left-[width,style,color] < border-left;
  border-[top,bottom]-[left,right]-radius < border-radius border-[start,end]-[start,end]-radius;
  border-image-[source,slice,width,outset,repeat] < border[,-image];
  outline-[width,style,color] < outline;
  column-rule-[width,style,color] < column-rule;

  background-[attachment,blend-mode,clip,color,image,origin,repeat,size] < background;
  background-position-[x,y] < background[,-position];
  mask-[clip,composite,image,mode,origin,position,repeat,size] < mask;
  mask-border-[mode,outset,repeat,slice,source,width] < mask[,-border];
  print-color-adjust < color-adjust;
  marker-[start,mid,end] < marker;

  line-height font-[family,size,size-adjust,style,weight,kerning,palette] < font;
  font-[feature-settings,variation-settings,language-override,optical-sizing] < font;
  font-width < font[,-stretch];
  font-variant-[alternates,caps,east-asian,emoji,ligatures,numeric,position] < font[,-variant];
  font-synthesis-[position,small-caps,style,weight] < font-synthesis;
  text-align-[all,last] < text-align;
  text-box-[edge,trim] < text-box;
  text-decoration-[color,line,style,thickness] < text-decoration;
  text-emphasis-[color,style] < text-emphasis;
  text-stroke-[color,width] < text-stroke;
  text-wrap-[mode,style] < text-wrap white-space;
  white-space-[collapse,trim] < white-space;
  overflow-wrap < word-wrap;
  block-ellipsis continue max-lines < line-clamp;
  alignment-baseline baseline-[shift,source] < vertical-align;
  list-style-[image,position,type] < list-style;
  caret-[animation,color,shape] < caret;

  flex-[basis,grow,shrink] < flex;
  flex-[direction,wrap] < flex-flow;
  grid-auto-[columns,flow,rows] < grid;
  grid-template-[areas,columns,rows] < grid[,-template];
  grid-row-[start,end] < grid-[area,row];
  grid-column-[start,end] < grid-[area,column];
  row-gap < gap grid[,-row]-gap;
  column-gap < gap grid[,-column]-gap;
  [align,justify]-content < place-content;
  [align,justify]-items < place-items;
  [align,justify]-self < place-self;
  column-[count,height,width,wrap] < columns;
  break-after < page-break-after;
  break-before < page-break-before;
  break-inside < page-break-inside;
  container-[name,type] < container;
  position-try-[fallbacks,order] < position-try;

  animation-[composition,delay,direction,duration,fill-mode,iteration-count] < animation;
  animation-[name,play-state,timeline,timing-function] < animation;
  animation-range-[start,end] < animation[,-range];
  transition-[behavior,delay,duration,property,timing-function] < transition;
  scroll-timeline-[axis,name] < scroll-timeline;
  view-timeline-[axis,inset,name] < view-timeline;
  offset-[anchor,distance,path,position,rotate] < offset
  """

fn choices(pattern: Str) -> List<Text> {
  (start, rest) = pattern.cut('[')
  (options, end) = (rest else return [pattern]).cut(']')
  ending = end else panic("a bracket isn't closed")
  options.split(',').list().flat_map(option => choices("{start}{option}{ending}"))
}

fn names_in(patterns: Str) -> List<Text> {
  patterns.replace("*", "[block,inline][,-start,-end]").words().list().flat_map(choices)
}

// Returns each property that can set a longhand other than itself, with that longhand.
fn pairs() -> List<(Text, Text)> {
  var found = List<(Text, Text)>()
  for entry in setters.split(';') {
    (longhands, others) = entry.cut('<')
    for property in names_in(others else panic("an entry has no `<`")) {
      for longhand in names_in(longhands) { found.push((property, longhand)) }
    }
  }

  found
}

test "every property in either table has the same longhands in both" {
  var expected = Map<Text, List<Text>>()
  for (property, longhand) in pairs() {
    expected.get_or_insert(property, []).push(longhand)
    expected[longhand] = [longhand]
  }

  listed = "{property_table.covering} {property_table.standalone}".replace(";", "").replace("=", "")
  for property in listed.words() { _ = expected.get_or_insert(property, [property]) }

  vendor = each("", "-webkit-", "-moz-", "-moz-osx-", "-ms-", "-o-")
  for property, longhands in expected {
    found = properties.longhands("{vendor}{property}") else panic("{property} isn't in the table")
    expect (property, found.sorted()) == (property, longhands.sorted())
  }
}

fn is_passed(moving: Str, between: Str) -> Bool {
  items: List<Item> = [
    rule("a", [set(moving, "inherit")]),
    rule("b", [set(between, "initial")]),
    rule("i", [set(moving, "inherit")]),
  ]

  css_of(items).contains("a,i")
}

test "no shorthand passes one of its longhands, or is passed by it" {
  expect pairs().filter(((short, long)) => is_passed(short, long) or is_passed(long, short)) == []
  expect pairs().all(((short, long)) => is_passed(short, "color") and is_passed("color", long))
}
