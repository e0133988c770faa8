import json { Json }
import ./grid { Grid }

pub type Material = wood | groove
pub Material is Json

pub table Material.opposite(self) -> Material {
  :wood   => :groove
  :groove => :wood
}

// What's to be carved. It lies the way it was drawn, which is the way the cake will read.
pub type Plan = Grid<Material>
