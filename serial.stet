// Writes padded, grouped serial numbers straight into a print buffer.

pub module
