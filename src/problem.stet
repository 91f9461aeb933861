// Why a sheet wasn't read. Where a case holds a number, that's the index of the question at fault.
pub type Problem =
  | bad_corners
  | bad_sizes
  | bad_orientation_mark
  | no_questions
  | bad_choice_count(Int)
  | misplaced_bubble(Int)
  | bad_image
  | output_too_small
  | no_corner_marks
  | orientation_unknown
  | rings_misplaced
  | too_coarse

pub fn Problem.message(self) -> Str {
  match self {
    :bad_corners => "the template's corners don't go clockwise around the page"
    :bad_sizes => "the template's sizes aren't all positive numbers"
    :bad_orientation_mark => "an orientation mark's position isn't a finite number"
    :no_questions => "the template has no questions"
    :bad_choice_count(_) => "a question doesn't have from 1 to 64 bubbles"
    :misplaced_bubble(_) => "a bubble overlaps another, or its position isn't a finite number"
    :bad_image => "the image's width, height and stride don't fit its pixels"
    :output_too_small => "the answer array or the review list is shorter than the template"
    :no_corner_marks => "the four corner marks weren't found"
    :orientation_unknown => "it isn't certain which way up the sheet is"
    :rings_misplaced => "the rings aren't where the template says: wrong form, or a damaged sheet"
    :too_coarse => "the scan is too blurred, or has under 12 pixels across a bubble"
  }
}
