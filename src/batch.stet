// The hats that the knitter has kept, in order.
import ./catalog { Page }
import ./hat { Hat, height, rows_in }
import ./yarn { Color }

// Each hat is kept as its page, which has its number and the yarn and tastes that the number
// depends on.
pub type Batch { pub readonly pages: List<Frozen<Page>> }
  claim every page in @pages { page.hat.is_finished() }

pub spec fn Batch.rows_of(self, color: Color) -> Int {
  @pages.sum(page => rows_in(page.hat.stripes, color))
}

pub fn Batch.new() -> Batch { Batch { pages: [] } }

pub fn Batch.is_empty(self) -> Bool { @pages.is_empty() }

// The rows of all the kept hats together.
pub fn Batch.total_rows(self) -> Int {
  claim result == @pages.sum(page => height(page.hat.stripes))

  @pages.sum(page => page.hat.tastes.hat_rows)
}

// The position of the last hat, or 0 if there's none.
pub fn Batch.last_place(self) -> Size { max(@pages.size - 1, 0) }

// Whether a kept hat has the same stripes, whatever its number.
pub fn Batch.has_twin_of(self, hat: Hat) -> Bool {
  @pages.any(page => page.hat.stripes == hat.stripes)
}

pub fn Batch.add(edit self, take page: Frozen<Page>) {
  proved require page.hat.is_finished()

  @pages.push(page)
}

pub fn Batch.remove(edit self, at: Size) {
  require at < @pages.size

  _ = @pages.remove(at)
}
