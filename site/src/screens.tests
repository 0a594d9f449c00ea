// Where the page's panels are, for tests that run without it. A test in page/layout.tests holds
// these to the real page.
import shading { Vec2, vec2 }

// Each panel is its left, top, right and bottom in pixels, with a mouse and one entry showing, a
// minute into a flood.
pub data Screen { size: Vec2, panels: List<(F32, F32, F32, F32)> }

pub const desktop = Screen {
  size: vec2(1280, 720),
  panels: [
    (12, 12, 235, 67), (932, 12, 1268, 74), (1076, 80, 1268, 120), (932, 126, 1268, 287),
    (472, 632, 808, 658), (427, 668, 853, 708),
  ],
}

pub const phone = Screen {
  size: vec2(390, 844),
  panels: [
    (12, 12, 378, 67), (12, 73, 378, 135), (186, 141, 378, 181), (12, 187, 378, 348),
    (27, 756, 363, 782), (42, 792, 348, 832),
  ],
}
