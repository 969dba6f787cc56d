// Flattens nested CSS rules, media conditions and mixins into a compact sheet.

pub module

import type_parts { Array }
import ./src/syntax

part values
