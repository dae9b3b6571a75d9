goose
fog: forward forms -r, forward rain b, refer forms -g, settle rgb
bells: forward birds -b, forward forms rgb, refer birds -g, settle rgb
keys: forward forms rgb, forward bells g, refer bells rb, settle b
rain: forward ink -rb, forward bells -gb, refer fog -, settle rgb
forms: forward bells -rb, forward tea -, refer haste -rg, settle rgb
birds: forward keys -rg, forward tea rgb, refer bells -r, settle b
ink: forward tea rb, refer tea gb, refer forms r, settle rgb
tea: forward ink -rg, forward rain -gb, refer birds g, settle rb
haste: forward forms -gb, refer tea rb, refer forms -r, settle gb

window
fog: forward forms -g, refer rain -rb, refer bells -rg, settle rb
bells: forward keys -rb, refer keys -gb, refer forms rg, settle rb
keys: forward bells rg, forward birds gb, refer birds b, settle rgb
rain: forward ink r, refer bells -rb, refer forms -rg, settle gb
forms: forward bells -gb, forward haste -r, refer ink -b, settle rgb
birds: forward keys -gb, forward forms -rg, refer haste -r, settle gb
ink: forward tea rg, refer rain rb, refer tea g, settle rgb
tea: forward birds -rb, forward ink -g, refer birds -rgb, settle gb
haste: forward tea -g, refer forms rg, refer birds -rb, settle rb

pencil
fog: forward forms -g, refer rain -gb, refer forms rg, settle rb
bells: forward birds rgb, forward keys -b, refer keys -r, settle gb
keys: forward birds gb, forward forms rg, refer bells rb, settle rb
rain: forward ink -gb, forward bells -gb, refer bells -r, settle rb
forms: forward haste rb, forward rain -rg, refer birds -gb, settle rgb
birds: forward bells gb, forward tea -g, refer keys -rgb, settle rb
ink: forward tea rb, refer forms gb, refer tea rgb, settle g
tea: forward forms -rg, refer haste -gb, refer rain -b, settle rg
haste: forward forms -rg, refer birds -rb, refer forms -g, settle rgb

puddle
fog: forward forms rgb, forward rain -rgb, refer bells -g, settle r
bells: forward birds -rgb, forward keys -r, refer keys rgb, settle g
keys: forward forms rg, forward birds rgb, refer bells rb, settle gb
rain: forward bells -rb, refer fog -g, refer ink rgb, settle gb
forms: forward tea -b, refer keys -rb, refer fog -g, settle rg
birds: forward keys -rb, forward bells -gb, refer tea -r, settle g
ink: forward forms rgb, forward tea r, refer tea b, settle rg
tea: forward rain -b, forward ink -rgb, refer ink -r, settle gb
haste: forward forms -gb, refer tea -g, refer birds rb, settle rgb

bench
fog: forward rain -gb, forward forms -rgb, refer bells rg, settle b
bells: forward birds -rgb, forward rain r, refer rain -rg, settle gb
keys: forward birds g, forward forms rb, refer birds r, settle rgb
rain: forward tea -gb, forward ink -rgb, refer fog -r, settle g
forms: forward haste -r, forward tea -g, refer fog -rb, settle rgb
birds: forward keys -r, refer keys -rgb, refer haste rb, settle gb
ink: forward forms r, refer tea gb, refer forms g, settle rgb
tea: forward ink -rb, forward birds -gb, refer ink -, settle rgb
haste: forward birds -b, forward forms -rgb, refer tea -r, settle rgb

tuesday
fog: forward rain -gb, refer bells -rg, refer rain -rb, settle r
bells: forward birds -rgb, forward keys -gb, refer rain rg, settle rb
keys: forward birds rb, refer birds rg, refer bells rg, settle gb
rain: forward bells -, forward ink -rg, refer tea -rgb, settle gb
forms: forward rain -gb, forward fog g, refer fog -rb, settle rb
birds: forward keys -rg, forward bells -rb, refer haste gb, settle rb
ink: forward rain b, refer tea rgb, refer rain r, settle gb
tea: forward forms -rg, refer haste -, refer birds -rb, settle gb
haste: forward birds -gb, forward forms -rb, refer tea rg, settle rb

echo
fog: forward forms rg, forward rain -rb, refer forms -gb, settle rgb
bells: forward keys -, forward fog -rb, refer keys rg, settle gb
keys: forward forms rgb, forward bells rgb, refer bells r, settle b
rain: forward bells -rg, forward ink -r, refer ink -gb, settle rgb
forms: forward rain -rgb, forward bells -r, refer tea -b, settle rgb
birds: forward forms -rgb, forward haste -rg, refer forms -b, settle g
ink: forward rain rgb, forward forms rgb, refer forms b, settle g
tea: forward birds gb, forward haste -gb, refer forms -rg, settle r
haste: forward forms -b, forward birds -rgb, refer birds rg, settle gb

queue
fog: forward rain -rgb, forward bells -gb, refer forms rb, settle rg
bells: forward keys rgb, forward fog -r, refer fog -rg, settle gb
keys: forward birds rg, forward forms g, refer bells rb, settle rb
rain: forward tea -gb, forward ink b, refer bells -r, settle rgb
forms: forward tea -rg, forward rain -rb, refer bells -gb, settle gb
birds: forward keys -rg, forward haste -r, refer haste gb, settle rb
ink: forward rain rb, forward tea rg, refer forms r, settle gb
tea: forward birds -g, forward ink -rb, refer forms -b, settle rgb
haste: forward birds -gb, refer tea -r, refer birds -b, settle rgb

shade
fog: forward bells -, forward forms -rb, refer rain -gb, settle rg
bells: forward fog -gb, forward keys -rg, refer keys rb, settle rg
keys: forward bells b, forward birds rg, refer bells r, settle rgb
rain: forward ink -g, forward bells -b, refer ink -rb, settle rgb
forms: forward tea -rg, forward bells -rb, refer bells -gb, settle gb
birds: forward bells -rb, forward haste rg, refer haste -rgb, settle gb
ink: forward rain rb, refer rain gb, refer forms rgb, settle rg
tea: forward rain -rgb, refer birds -b, refer ink -rg, settle gb
haste: forward forms -rb, forward birds -rgb, refer tea gb, settle rg

comma
fog: forward forms gb, refer rain -rg, refer forms -rb, settle rb
bells: forward rain rb, refer rain -r, refer keys -g, settle rgb
keys: forward bells rb, refer birds g, refer bells rgb, settle rg
rain: forward ink -gb, forward tea -rg, refer ink -r, settle rb
forms: forward tea -rb, forward rain -g, refer keys -b, settle rgb
birds: forward bells -rgb, forward keys -rg, refer haste rb, settle g
ink: forward tea rb, refer tea rgb, refer forms r, settle gb
tea: forward haste -b, forward ink -g, refer birds -rg, settle rb
haste: forward forms rgb, forward birds -rg, refer birds -gb, settle r

lighthouse
fog: forward rain -rgb, forward bells -rb, refer rain -g, settle rg
bells: forward keys -b, forward rain rg, refer forms -rgb, settle rb
keys: forward bells rgb, refer bells gb, refer forms rg, settle rb
rain: forward bells -r, forward ink -gb, refer tea -rgb, settle g
forms: forward rain -rg, refer birds -rb, refer fog -gb, settle b
birds: forward keys rg, refer haste -gb, refer bells -rgb, settle rb
ink: forward rain rb, refer tea gb, refer rain r, settle g
tea: forward ink gb, forward birds -rb, refer haste -r, settle rgb
haste: forward forms -r, forward birds -gb, refer tea -rgb, settle rb

deceased
fog: forward forms -r, forward bells -gb, refer forms -rb, settle rgb
bells: forward fog -g, forward birds -r, refer fog rgb, settle rb
keys: forward forms g, forward bells gb, refer birds rgb, settle rb
rain: forward ink -b, refer tea rg, refer forms -rb, settle rgb
forms: forward tea -gb, forward bells -r, refer ink -rb, settle gb
birds: forward keys -b, refer forms rgb, refer keys -rb, settle rg
ink: forward tea rg, refer forms r, refer rain rgb, settle b
tea: forward birds -rg, forward ink -rb, refer rain -g, settle rgb
haste: forward forms -rg, refer birds -rb, refer tea -gb, settle b

river
fog: forward bells -b, forward forms -g, refer rain -rgb, settle rgb
bells: forward keys -rb, forward fog -g, refer keys rgb, settle gb
keys: forward bells rgb, forward birds g, refer bells b, settle rb
rain: forward bells -, forward ink -gb, refer fog -rgb, settle rb
forms: forward rain -gb, refer tea -rb, refer keys -rg, settle rgb
birds: forward bells -rgb, refer haste g, refer tea -gb, settle rb
ink: forward rain rgb, refer rain r, refer tea rb, settle g
tea: forward forms -rb, forward ink -gb, refer rain -, settle rg
haste: forward birds -gb, refer birds -g, refer forms rb, settle rgb

committee
fog: forward bells rgb, forward rain -b, refer forms -g, settle rb
bells: forward birds g, forward keys -rb, refer birds -rg, settle rgb
keys: forward bells rgb, forward birds gb, refer bells rg, settle rb
rain: forward bells -gb, forward ink -r, refer tea -rgb, settle b
forms: forward rain -rgb, forward bells rg, refer fog -g, settle rb
birds: forward haste rg, forward keys -rgb, refer tea -rb, settle gb
ink: forward forms rg, forward rain rb, refer rain b, settle gb
tea: forward ink -gb, forward rain -rgb, refer ink -r, settle rg
haste: forward tea -rgb, refer birds -r, refer tea -gb, settle rg

gander
fog: forward rain -gb, forward forms -rgb, refer bells rb, settle g
bells: forward fog rgb, forward keys -r, refer fog -b, settle rgb
keys: forward birds rgb, forward bells gb, refer birds rb, settle g
rain: forward ink -g, refer forms rgb, refer tea -b, settle rgb
forms: forward bells -r, forward rain -g, refer birds -rgb, settle rb
birds: forward haste -rgb, refer haste -rg, refer keys gb, settle rb
ink: forward forms rb, forward rain g, refer rain rg, settle gb
tea: forward birds -r, refer forms rgb, refer haste -rgb, settle g
haste: forward birds -b, refer tea -rgb, refer forms -g, settle rgb

abolition
fog: forward rain gb, refer forms -rg, refer bells -b, settle r
bells: forward forms -rb, forward keys -gb, refer rain rgb, settle rg
keys: forward forms rb, refer bells b, refer birds g, settle rgb
rain: forward ink -rg, refer tea -rgb, refer bells gb, settle rb
forms: forward fog -gb, forward tea -b, refer rain -r, settle rg
birds: forward forms gb, refer haste -g, refer bells -rb, settle rgb
ink: forward tea rgb, refer forms rg, refer rain rb, settle b
tea: forward ink -rgb, forward rain -rg, refer haste -, settle gb
haste: forward birds -rg, refer tea -rb, refer forms rb, settle g
