// The villages that several of the command's tests share.
import ../main { VillageFiles }

const example_fares: Str = embed "../../example/fares.csv"
const example_trips: Str = embed "../../example/ridership.csv"
const example_kept: Str = embed "../../example/protected.csv"

// The village in README.md.
pub const example_village = VillageFiles {
  fares: example_fares,
  trips: example_trips,
  kept: example_kept,
}

// Hall and Post have matching fares, and have to be parted to keep the protected one in two zones.
pub const four_stop_village = VillageFiles {
  fares: ",Hall,Post,Farm,Spa\nPost,100\nFarm,300,300\nSpa,500,500,200\n",
  trips: "from,to,trips\nHall,Spa,10\nFarm,Post,70\nSpa,Farm,1000\n",
  kept: "from,to\nHall,Spa\n",
}

// The first two stops have matching fares, and one stop's name looks like a formula.
pub const six_stop_village = VillageFiles {
  fares: """
    ,役場,診療所,上野,下野,@ホーム,駅
    診療所,200
    上野,400,400
    下野,300,300,200
    @ホーム,400,400,200,300
    駅,500,500,800,700,800
    """,
  trips: """
    from,to,trips
    上野,診療所,120
    診療所,上野,100
    下野,役場,80
    @ホーム,診療所,30
    役場,駅,200
    上野,駅,10
    下野,@ホーム,5
    """,
}

// Most of its fares aren't whole hundreds of yen, so a price step changes them.
pub const odd_fare_village = VillageFiles {
  fares: """
    ,役場,診療所,上野,下野,温泉,駅
    診療所,200
    上野,390,380
    下野,310,300,210
    温泉,400,410,240,290
    駅,500,520,780,700,860
    """,
  trips: """
    from,to,trips
    上野,診療所,120
    診療所,上野,100
    下野,役場,80
    温泉,診療所,30
    役場,駅,200
    上野,駅,10
    下野,温泉,5
    """,
}
