// The ceramics and shims that a job stocks.
import format
import json { Json }
import ./input { InvalidInput }
import ./name { Name }
import ./units { Allowance, D31, Length, Percent, Positive }

// What a material is for. A job and an order each have a list for either kind.
pub table Kind | label: Str | list_name: Str {
  ceramic      | "Ceramic"  | "ceramics"
  shim         | "Shim"     | "shims"
}

pub type Thicknesses = List<Length> where it.size > 0, "can't be empty"

// A material that's stocked in several thicknesses. A shim is just this.
pub data Material {
  name: Name,
  thicknesses_mm: Thicknesses,
  thickness_tolerance_mm: Allowance,
  modulus_gpa: Positive,
  modulus_tolerance_percent: Percent,
  max_microstrain: Positive,
}
  where thicknesses_mm.all(thickness => thickness_tolerance_mm < thickness),
    "thickness_tolerance_mm must be less than every thickness"

pub fn Material.check_stocked(self, thickness: Length) {
  if @thicknesses_mm.has(thickness) { return }
  stocked = @thicknesses_mm.map(mm => "{mm}").join(", ")
  fail InvalidInput { message: "{@name} isn't stocked at {thickness} mm, only at {stocked}" }
}

pub type Ceramic {
  inline_material: format.Flat<Material>,  // The file lists its fields among the ceramic's own.
  pub d31_pm_per_v: D31,
  pub d31_tolerance_percent: Percent,
  pub max_field_v_per_mm: Positive,
}

pub Ceramic is Json

pub fn Ceramic.material(self) -> edit Material { @inline_material.value }
