// Maps long vectors to short ones by a random projection that roughly keeps their distances.

pub module

import ./src/coordinate
import ./src/mapping
import ./src/problem
import ./src/sketch
import ./src/vector

pub trait Coordinate = coordinate.Coordinate
pub type Problem = problem.Problem
pub type Vector<T: Coordinate> = vector.Vector<T>
pub type Method = mapping.Method
pub type Mapping = mapping.Mapping
pub type Sketch<T: Coordinate> = sketch.Sketch<T>
