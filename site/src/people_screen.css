.jobs { --gap: .5rem 1.5rem }
