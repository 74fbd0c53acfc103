//! A small caller of the library, which does what the school's server would.
pub mod python;
