# The Storm
The storm came on the last day of summer. First the sky went dark, and then the wind began to pull the leaves from the trees.

Mother put a lamp on the table, and we all sat near it. My little brother was afraid of the storm, so Father told us a story about a bear who could not swim.

The storm went on all night. When the lamp went out, we slept on the floor together.

In the morning there was a boat in our garden. Nobody ever came for it, and now my mother grows flowers in it.
