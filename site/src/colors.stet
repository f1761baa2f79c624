// The colors that the picture and the panels share.
import ./rules/castes { Caste }

pub table caste_color(caste: Caste) -> Literal {
  :cutter   => "#ff6b4e"
  :carrier  => "#ffab45"
  :gardener => "#f2e36b"
  :hauler   => "#7ec3f2"
  :queen    => "#e2a4f5"
}
