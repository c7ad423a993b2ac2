// What the player is looking at. None of it is saved.
import ./genes { Gene }

pub var gene = Gene.gray

pub fn follow(chosen: Gene) { @gene = chosen }
