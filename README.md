# filemap

Simulated files that can be mapped into simulated address spaces. See SPEC.md.
