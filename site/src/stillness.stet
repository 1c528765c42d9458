// Holds the map still under a drag. It would move if anything above it changed its height, or if a
// page that's scrolled to the bottom got shorter. So style.css keeps these heights while one lasts.
import page

pub data Heights { game: F64?, header: F64?, brief: F64?, toolbar: F64? }

pub var heights: Heights? = none

// This comes just before a drag begins.
pub fn measure() {
  @heights = Heights {
    game: page.rect(".game")?.height,
    header: page.rect(".game > header")?.height,
    brief: page.rect(".brief")?.height,
    toolbar: page.rect(".toolbar")?.height,
  }
}
