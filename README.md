# Fight Finder

A terminal panel that follows a home's logs, traces changes back to their triggers, and spots
automations that keep undoing each other.
