// The whole quilt that a design's blocks are sewn into.
import json { Json }
import ./measure { Eighths }
import ./piece { Length }

// `width` and `height` are the finished size of the blocks sewn together.
pub data Quilt is Json { width: Length, height: Length }

pub data Dimensions is Json { width: Eighths, height: Eighths }

pub fn Quilt.finished_size(self) -> Dimensions { Dimensions { width: @width, height: @height } }
