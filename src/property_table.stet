// Which properties cover which others.
//
// Leaving a property out of this file is safe: it's then taken to set anything, as `all` is. But a
// property that's here has to be listed with everything that it sets or resets.

// Each name before an `=` could set each property after it, and those may have entries of their
// own. Besides shorthands, this has old names, and logical properties such as margin-inline-start,
// which could be any side, depending on the writing mode.
pub const covering = """
  margin margin-block margin-block-start margin-block-end
    margin-inline margin-inline-start margin-inline-end
    = margin-top margin-right margin-bottom margin-left;
  padding padding-block padding-block-start padding-block-end
    padding-inline padding-inline-start padding-inline-end
    = padding-top padding-right padding-bottom padding-left;
  inset inset-block inset-block-start inset-block-end
    inset-inline inset-inline-start inset-inline-end
    = top right bottom left;
  inline-size block-size = width height;
  min-inline-size min-block-size = min-width min-height;
  max-inline-size max-block-size = max-width max-height;
  contain-intrinsic-size contain-intrinsic-inline-size contain-intrinsic-block-size
    = contain-intrinsic-width contain-intrinsic-height;
  container = container-name container-type;
  position-try = position-try-fallbacks position-try-order;

  border = border-width border-style border-color border-image;
  border-top = border-top-width border-top-style border-top-color;
  border-right = border-right-width border-right-style border-right-color;
  border-bottom = border-bottom-width border-bottom-style border-bottom-color;
  border-left = border-left-width border-left-style border-left-color;
  border-block border-block-start border-block-end
    border-inline border-inline-start border-inline-end
    = border-width border-style border-color;
  border-width border-block-width border-block-start-width border-block-end-width
    border-inline-width border-inline-start-width border-inline-end-width
    = border-top-width border-right-width border-bottom-width border-left-width;
  border-style border-block-style border-block-start-style border-block-end-style
    border-inline-style border-inline-start-style border-inline-end-style
    = border-top-style border-right-style border-bottom-style border-left-style;
  border-color border-block-color border-block-start-color border-block-end-color
    border-inline-color border-inline-start-color border-inline-end-color
    = border-top-color border-right-color border-bottom-color border-left-color;
  border-radius border-start-start-radius border-start-end-radius
    border-end-start-radius border-end-end-radius
    = border-top-left-radius border-top-right-radius
    border-bottom-right-radius border-bottom-left-radius;
  border-image = border-image-source border-image-slice border-image-width
    border-image-outset border-image-repeat;
  outline = outline-width outline-style outline-color;

  background = background-color background-image background-position background-size
    background-repeat background-attachment background-origin background-clip
    background-blend-mode;
  background-position = background-position-x background-position-y;
  mask = mask-image mask-mode mask-position mask-size mask-repeat mask-origin mask-clip
    mask-composite mask-border;
  mask-border = mask-border-source mask-border-slice mask-border-width mask-border-outset
    mask-border-repeat mask-border-mode;
  color-adjust = print-color-adjust;

  font = font-style font-variant font-weight font-stretch font-size line-height font-family
    font-feature-settings font-kerning font-language-override font-optical-sizing
    font-size-adjust font-variation-settings font-palette;
  font-stretch = font-width;
  font-variant = font-variant-alternates font-variant-caps font-variant-east-asian
    font-variant-emoji font-variant-ligatures font-variant-numeric font-variant-position;
  font-synthesis = font-synthesis-weight font-synthesis-style font-synthesis-small-caps
    font-synthesis-position;
  text-align = text-align-all text-align-last;
  text-box = text-box-trim text-box-edge;
  text-decoration = text-decoration-line text-decoration-style text-decoration-color
    text-decoration-thickness;
  text-emphasis = text-emphasis-style text-emphasis-color;
  text-stroke = text-stroke-width text-stroke-color;
  text-wrap = text-wrap-mode text-wrap-style;
  white-space = white-space-collapse white-space-trim text-wrap;
  word-wrap = overflow-wrap;
  line-clamp = max-lines block-ellipsis continue;
  vertical-align = alignment-baseline baseline-shift baseline-source;
  list-style = list-style-type list-style-position list-style-image;
  caret = caret-color caret-shape caret-animation;

  flex = flex-grow flex-shrink flex-basis;
  flex-flow = flex-direction flex-wrap;
  grid = grid-template grid-auto-rows grid-auto-columns grid-auto-flow;
  grid-template = grid-template-rows grid-template-columns grid-template-areas;
  grid-area = grid-row grid-column;
  grid-row = grid-row-start grid-row-end;
  grid-column = grid-column-start grid-column-end;
  gap grid-gap = row-gap column-gap;
  grid-row-gap = row-gap;
  grid-column-gap = column-gap;
  place-content = align-content justify-content;
  place-items = align-items justify-items;
  place-self = align-self justify-self;
  columns = column-width column-count column-height column-wrap;
  column-rule = column-rule-width column-rule-style column-rule-color;
  page-break-before = break-before;
  page-break-after = break-after;
  page-break-inside = break-inside;

  overflow overflow-block overflow-inline = overflow-x overflow-y;
  overscroll-behavior overscroll-behavior-block overscroll-behavior-inline
    = overscroll-behavior-x overscroll-behavior-y;
  scroll-margin scroll-margin-block scroll-margin-block-start scroll-margin-block-end
    scroll-margin-inline scroll-margin-inline-start scroll-margin-inline-end
    = scroll-margin-top scroll-margin-right scroll-margin-bottom scroll-margin-left;
  scroll-padding scroll-padding-block scroll-padding-block-start scroll-padding-block-end
    scroll-padding-inline scroll-padding-inline-start scroll-padding-inline-end
    = scroll-padding-top scroll-padding-right scroll-padding-bottom scroll-padding-left;

  animation = animation-name animation-duration animation-timing-function animation-delay
    animation-iteration-count animation-direction animation-fill-mode animation-play-state
    animation-composition animation-timeline animation-range;
  animation-range = animation-range-start animation-range-end;
  transition = transition-property transition-duration transition-timing-function
    transition-delay transition-behavior;
  scroll-timeline = scroll-timeline-name scroll-timeline-axis;
  view-timeline = view-timeline-name view-timeline-axis view-timeline-inset;
  offset = offset-position offset-path offset-distance offset-rotate offset-anchor;
  marker = marker-start marker-mid marker-end;
  """

// Properties that cover nothing, and that only `all` covers.
pub const standalone = """
  accent-color anchor-name appearance aspect-ratio backdrop-filter backface-visibility
  border-collapse border-spacing box-decoration-break box-orient box-shadow box-sizing
  caption-side clear clip clip-path clip-rule color color-scheme column-fill column-span contain
  content content-visibility counter-increment counter-reset counter-set cursor direction display
  dominant-baseline empty-cells field-sizing fill fill-opacity fill-rule filter float
  font-smoothing forced-color-adjust hyphens image-rendering isolation letter-spacing line-break
  mask-type mix-blend-mode object-fit object-position opacity order orphans outline-offset
  overflow-anchor overflow-scrolling paint-order perspective perspective-origin pointer-events
  position position-anchor position-area quotes resize rotate scale scroll-behavior
  scroll-snap-align scroll-snap-stop scroll-snap-type scrollbar-color scrollbar-gutter
  scrollbar-width shape-margin shape-outside shape-rendering stop-color stop-opacity stroke
  stroke-dasharray stroke-dashoffset stroke-linecap stroke-linejoin stroke-miterlimit
  stroke-opacity stroke-width tab-size table-layout tap-highlight-color text-anchor
  text-decoration-skip-ink text-emphasis-position text-fill-color text-indent text-justify
  text-orientation text-overflow text-rendering text-shadow text-size-adjust text-transform
  text-underline-offset text-underline-position touch-action transform transform-box
  transform-origin transform-style translate unicode-bidi user-select vector-effect
  view-transition-name visibility widows will-change word-break word-spacing writing-mode
  z-index zoom
  """
