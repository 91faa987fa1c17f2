# numbering
Writes padded, grouped serial numbers straight into a ticket press's print buffers.
