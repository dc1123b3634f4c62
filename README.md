# pagetable
A four-level page table in simulated memory, for kernel writers. NOTES.md has the rules that it keeps.
