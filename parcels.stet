// A land map whose parcels can be split, merged and adjusted.

pub module

import ./editor { Editor }
import ./geometry
import ./mesh { Mesh }

pub type Point = geometry.Point
pub type Parcel = mesh.Parcel
pub type BadMap = mesh.BadMap
pub type Edit = editor.Edit
pub type Split = editor.Split
pub type Merge = editor.Merge
pub type Move = editor.Move
pub type Refusal = editor.Refusal

// Parcels that cover one piece of land, with no gap or overlap.
pub type Land { editor: Editor<Mesh> }

// Links parcels into a map. Their corners may run either way around, and neighbors have to list the
// same corners along the boundary that they share.
pub fn Land.of(parcels: [Parcel]) -> Land fails BadMap uses nothing {
  Land { editor: Editor.new(Mesh.of(parcels)) }
}

// Returns a parcel, with its corners counterclockwise from the least by x and then y.
pub fn Land.parcel(self, id: Int) -> Parcel? uses nothing { @editor.store.parcel(id) }

// Returns every parcel, in order of id. Two maps are the same exactly when these lists are equal.
pub fn Land.parcels(self) -> List<Parcel> uses nothing { @editor.store.parcels() }

// Returns twice the total area, which is always a whole number.
pub fn Land.doubled_area(self) -> i128 uses nothing {
  @parcels().sum(parcel => parcel.doubled_area())
}

// Applies one edit on this thread. If it's refused, the map is as it was.
pub fn Land.apply(edit self, change: Edit) fails Refusal uses nothing {
  @editor.attempt(change) catch refusal {
    @editor.undo()
    fail refusal
  }

  @editor.commit()
}
