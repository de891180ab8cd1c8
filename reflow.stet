// Lays out forms that survive narrow windows and long translations.

pub module

import ./src/block
import ./src/geometry
import ./src/passage

pub type Length = geometry.Length
pub type Rect = geometry.Rect

pub type Font = passage.Font
pub type Passage = passage.Passage
pub type Word = passage.Word
pub type Piece = passage.Piece

pub type Block = block.Block
pub type Line = block.Line
