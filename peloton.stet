// Joins a room of simulated exercise bikes into one race, in which hills and slipstreams change the
// brake on each flywheel.

pub module

import ./course

pub type Course = course.Course
pub type CourseError = course.CourseError
pub type Distance = course.Distance
pub type Grade = course.Grade
pub type Segment = course.Segment

// The Distance of one meter.
pub const meter = course.meter
