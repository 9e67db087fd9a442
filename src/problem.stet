// Why a frame wasn't drawn.
pub type DrawProblem =
  | bad_screen_size
  | bad_heading
  | bad_zoom
  | bad_tilt
  | bad_car_row
  | bad_haze
  | bad_pin_height

pub DrawProblem is Shown {
  fn text(self) -> Text {
    match self {
      :bad_screen_size => "the width and the height must be from 1 to 16384"
      :bad_heading => "the heading isn't a finite number"
      :bad_zoom => "the zoom must be from 0 to 24"
      :bad_tilt => "the tilt must be at least 0 and less than 90"
      :bad_car_row => "car_row must be from 0 to 1"
      :bad_haze => "the haze needs 0 < haze_start < haze_end <= 100"
      :bad_pin_height => "pin_height must be from 1 to 16384"
    }
  }
}

// Why a route wasn't made or drawn. These aren't DrawProblems, so that an app with no route needn't
// handle them.
pub type RouteProblem = bad_position_count(Int) | bad_progress | bad_route_width | bad_look_ahead

pub RouteProblem is Shown {
  fn text(self) -> Text {
    match self {
      :bad_position_count(count) => "a route needs 2 to 100000 positions, and not {count}"
      :bad_progress => "the progress must be from 0 to the number of legs"
      :bad_route_width => "route_width must be from 1 to 256"
      :bad_look_ahead => "the look-ahead must be from 0 to 1000"
    }
  }
}
