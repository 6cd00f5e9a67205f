// Why an edit is refused.
part of editor

// A plain edit's refusal is just its cause. A deed's has the list that failed, and the position in
// it, from 0. It isn't nested, since a refusal that owned memory made every batch 6% slower.
pub type Refusal =
  | no_such_parcel
  | id_in_use
  | not_on_boundary
  | cut_not_inside
  | not_neighbors
  | would_enclose
  | no_such_corner
  | would_overlap
  | changes_outline
  | at_survey(Size, Cause)
  | at_step(Size, Cause)
  | at_area(Size, Cause)

pub table Cause      | description: Str {
  no_such_parcel     | "there is no such parcel"
  id_in_use          | "the new parcel's id is in use"
  not_on_boundary    | "an end of the cut isn't on the parcel's boundary"
  cut_not_inside     | "the cut doesn't stay inside the parcel"
  not_neighbors      | "the parcels don't share a side"
  would_enclose      | "the merged parcel would surround another"
  no_such_corner     | "the parcel has no corner there"
  would_overlap      | "a boundary would cross or touch another"
  changes_outline    | "the map's outline would change"
  not_as_surveyed    | "not as surveyed"
  area_out_of_bounds | "area out of bounds"
}

pub fn Refusal.cause(self) -> Cause uses nothing {
  match self {
    :no_such_parcel => :no_such_parcel
    :id_in_use => :id_in_use
    :not_on_boundary => :not_on_boundary
    :cut_not_inside => :cut_not_inside
    :not_neighbors => :not_neighbors
    :would_enclose => :would_enclose
    :no_such_corner => :no_such_corner
    :would_overlap => :would_overlap
    :changes_outline => :changes_outline
    :at_survey(_, cause) | :at_step(_, cause) | :at_area(_, cause) => cause
  }
}

pub Refusal is Shown {
  fn text(self) -> Text uses nothing {
    match self {
      :at_survey(position, cause) => "survey {position}: {cause}"
      :at_step(position, cause) => "step {position}: {cause}"
      :at_area(position, cause) => "area {position}: {cause}"
      else => @cause().text()
    }
  }
}

pub Cause is Shown {
  fn text(self) -> Text uses nothing { @description }
}
