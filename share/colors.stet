// How many colors there are for teams. site/style.css has a class for each, from team-0 on.
pub const team_color_count = 10
