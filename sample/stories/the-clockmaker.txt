# The Clockmaker
In a narrow street behind the market lived a clockmaker called Odile. Her shop was crowded with brass gears, tangled springs and dusty pendulums.

One winter a stranger brought her a clock that ran backward. "Do not repair it," he whispered. "Only clean it."

But the clockmaker was proud, and she could not bear a clock that was wrong. That night she opened it by her lamp, and turned the smallest gear around.

When the stranger returned, his hair was white. He looked at the clock and sighed. "Well," he said, "I had a very long summer."
