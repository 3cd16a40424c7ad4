# sparsegrid

An adaptive sparse grid that interpolates drag over many wind tunnel settings, and suggests which measurements to take next.
