// A few finished hats from under one choice, to show where it leads. They're knitted a stripe at a
// time, so that keys are still read while a very large catalog is searched.
import big { Integer }
import ./catalog { Page }
import ./surprise

// `page` is as far as the hat with this number has been knitted.
pub data Sample { number: Integer, page: Frozen<Page> }

// Takes one hat from each of `slots` equal parts of the page, so that no two are the same. If the
// page has fewer hats than that, it takes them all.
pub fn pick_samples(page: Frozen<Page>, slots: Size) -> List<Sample> {
  claim every sample in result { sample.page.hat == page.hat }

  parts = sample_count(page.count, slots)
  var samples = List<Sample>()
  for part in 0..parts {
    start = share_of(page.count, part, parts)
    end = share_of(page.count, part + 1, parts)
    samples.push(Sample {
      number: surprise.number_among(page.first.add(start), end.sub(start)),
      page,
    })
  }

  samples
}

pub fn sample_count(hats: Integer, slots: Size) -> Int {
  if hats.to_int() is some(few) and few < slots { few } else { slots }
}

fn share_of(count: Integer, part: Int, parts: Int) -> Integer {
  count.mul_int(part).div_rounded(Integer.from_int(parts), :floor) else panic("there's a part")
}

// Adds a stripe to the first sample that isn't finished.
pub fn knit_stripe(edit samples: List<Sample>) {
  claim samples.size == old samples.size
  claim every at, sample in samples {
    was = (old samples)[at].page.hat
    sample.page.hat.bag == was.bag and sample.page.hat.tastes == was.tastes
  }

  edit sample =
    samples.first_where(each_sample => not each_sample.page.hat.is_finished()) else return
  sample.page = Frozen.of(sample.page.toward(sample.number))
}
