# archstone

Draws full-size cutting templates for the stones of semicircular, segmental and pointed arches.
