// What the player is looking at. None of it is saved.
import ./genes { Gene }

pub var gene = Gene.gray
pub var profile: Size? = none

pub fn follow(chosen: Gene) { @gene = chosen }

pub fn open_profile(id: Size) { @profile = id }

pub fn close_profile() { @profile = none }
