// What a watch can't put off, however long its other work takes.
import ./desk { Desk }
import ./lookout { Lookout }
import ./scout { Meanwhile, Scout }

pub data Duties { lookout: Lookout, desk: Desk? }

fn Duties.tend_lookout_and_desk(edit self, edit scout: Scout) {
  @lookout.tend(edit scout)
  if edit @desk is some(desk) { desk.keep_in_touch() }
}

// Reading the files that were left for later is long work too, so the other two go on during it.
pub Duties is Meanwhile {
  fn tend_all(edit self, edit scout: Scout) {
    @tend_lookout_and_desk(edit scout)
    scout.read_the_rest((edit same) => @tend_lookout_and_desk(edit same))
  }
}
