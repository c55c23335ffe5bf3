# Finds for the Right Specialist

A broker that routes excavated shells and bones by the sorters' current agreement on what they are.
