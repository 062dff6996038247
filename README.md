# lineup

Expands a plant's piping description into draft valve checklists. SPEC.md has the brief.
