// The grains, their grades, and the weights that they come in.
import json { Json }

// In tenths of a percent.
pub type Moisture = Int where 0 <= it <= 400

pub table Grain | base_moisture: Moisture {
  corn          | 155
  wheat         | 135
  soybeans      | 130
}

pub Grain is Json

// Grade 1 is the best.
pub type Grade = Int where 1 <= it <= 5

// The weight that one load, adjustment or action moves, in kilograms.
pub type Amount = Int where 1 <= it <= 100_000_000

// A balance or a total, in kilograms. The spec's totals reach 10^14, far below the top of this
// type.
pub type Weight = Size

// A weight for each grade, with grade 1 first.
pub type GradeList = [Weight; 5]
