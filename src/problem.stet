// Why a frame wasn't drawn.
pub type DrawProblem =
  | bad_screen_size
  | bad_heading
  | bad_zoom
  | bad_tilt
  | bad_car_row
  | bad_haze
  | bad_pin_height

pub DrawProblem is Shown {
  fn text(self) -> Text {
    match self {
      :bad_screen_size => "the width and the height must be from 1 to 16384"
      :bad_heading => "the heading isn't a finite number"
      :bad_zoom => "the zoom must be from 0 to 24"
      :bad_tilt => "the tilt must be at least 0 and less than 90"
      :bad_car_row => "car_row must be from 0 to 1"
      :bad_haze => "the haze needs 0 < haze_start < haze_end <= 100"
      :bad_pin_height => "pin_height must be from 1 to 16384"
    }
  }
}
