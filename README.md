# straightedge

Slides an imaginary straightedge over a scanned concrete floor, and marks where to grind or fill.
