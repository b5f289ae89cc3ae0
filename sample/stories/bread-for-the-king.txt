# Bread for the King
There was once a baker who made the best bread in the town. One day the king came to his door, and asked for some.

"I have no flour," said the baker. "Your men took it all last week."

The king was very hungry. He went home and told his men to bring the flour back. They put it on a horse, and the king walked in front of them through the rain.

All night the two men worked by the fire. The king had never made anything with his hands before. In the morning his bread was black and hard, but he ate it all.

"This is the best bread in the town," he said, and nobody told him that it was not.
