// A heap for huge sample arrays, whose collector moves them by changing a simulated page table.

pub module
